// What several trackers have in common: the defaults, which scales count as the same, the ends of a
// scale, and what each refusal says.

import eddington {
  DifferentPrecisions, DifferentScales, Goal, KeyedSketch, NegativeIncrement, Overflow, Scale,
  Scores, Sketch, Tallies, TooLate,
}
import ./helpers { on_day_1, scores_of, tallies_of, undated }

test "the defaults are those of the README" {
  expect Scores.new().scale == Scale.standard() and Tallies<Int>.new().scale == Scale.standard()
  expect Sketch.new().scale == Scale.standard() and Sketch.new().precision == 100
  expect KeyedSketch<Int>.new().scale() == Scale.standard()
  expect KeyedSketch<Int>.new().capacity == 10_000
}

test "a merge needs scales of the same kind with the same numbers" {
  var standard = Scores.new(), listed = Scores.new(Scale.listed([1, 4, 9]))
  expect standard.merge(Scores.new(Scale.linear(1, 1))) succeeds
  expect listed.merge(Scores.new(Scale.tabulated(3, n => n * n))) succeeds

  other = Scores.new(
    each(Scale.linear(1, 2), Scale.linear(2, 1), Scale.squares(), Scale.listed([1, 4, 8]))
  )
  expect standard.merge(other) fails DifferentScales {}
  expect listed.merge(other) fails DifferentScales {}
}

expect "{DifferentScales {}}" == "the trackers have different scales"
expect "{DifferentPrecisions {}}" == "the sketches have different precisions"
expect "{NegativeIncrement { amount: -3 }}" == "the increment -3 is negative"
expect "{Overflow {}}" == "a total would be too large for an Int"
expect "{TooLate {}}" == "a key would have an increment later than its closing"

test "an endless scale's last goal has the last threshold that fits an Int" {
  (scale, level, threshold) = each(
    (Scale.squares(), 3_037_000_499, 9_223_372_030_926_249_001),
    (Scale.linear(2, 2), Int.max_value() / 2, Int.max_value() - 1),
  )
  scores = scores_of(undated([Int.max_value()]), scale)
  tallies = tallies_of(on_day_1([("a", Int.max_value())]), scale)
  expect scores.goal_for(level) == Goal { level, threshold, missing: level - 1 }
  expect tallies.goal_for(level) == Goal { level, threshold, missing: level - 1 }
  expect scores.goal_for(level + 1) is none and tallies.goal_for(level + 1) is none
}
