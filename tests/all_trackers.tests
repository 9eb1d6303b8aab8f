// What several trackers have in common: the defaults, which scales count as the same, the ends of a
// scale, and what each refusal says.

import eddington {
  DifferentPrecisions, DifferentScales, Goal, KeyedSketch, NegativeIncrement, Overflow, Scale,
  Scores, Sketch, Tallies, TooLate,
}
import ./helpers { keyed_sketch_of, on_day_1, scores_of, sketch_of, tallies_of, undated }
import ./model { Dated, day }

test "the defaults are those of the README" {
  expect Scores.new().scale == Scale.standard() and Tallies<Int>.new().scale == Scale.standard()
  expect Sketch.new().scale == Scale.standard() and Sketch.new().precision == 100
  expect KeyedSketch<Int>.new().scale() == Scale.standard()
  expect KeyedSketch<Int>.new().capacity == 10_000
}

test "a merge needs scales of the same kind with the same numbers" {
  var standard = Scores.new(), listed = Scores.new(Scale.listed([1, 4, 9]))
  expect standard.merge(Scores.new(Scale.linear(1, 1))) succeeds
  expect listed.merge(Scores.new(Scale.tabulated(3, n => n * n))) succeeds

  other = Scores.new(
    each(Scale.linear(1, 2), Scale.linear(2, 1), Scale.squares(), Scale.listed([1, 4, 8]))
  )
  expect standard.merge(other) fails DifferentScales {}
  expect listed.merge(other) fails DifferentScales {}
}

expect "{DifferentScales {}}" == "the trackers have different scales"
expect "{DifferentPrecisions {}}" == "the sketches have different precisions"
expect "{NegativeIncrement { amount: -3 }}" == "the increment -3 is negative"
expect "{Overflow {}}" == "a total would be too large for an Int"
expect "{TooLate {}}" == "a key would have an increment later than its closing"

test "an endless scale's last goal has the last threshold that fits an Int" {
  (scale, level, threshold) = each(
    (Scale.squares(), 3_037_000_499, 9_223_372_030_926_249_001),
    (Scale.linear(2, 2), Int.max_value() / 2, Int.max_value() - 1),
  )
  scores = scores_of(undated([Int.max_value()]), scale)
  tallies = tallies_of(on_day_1([("a", Int.max_value())]), scale)
  expect scores.goal_for(level) == Goal { level, threshold, missing: level - 1 }
  expect tallies.goal_for(level) == Goal { level, threshold, missing: level - 1 }
  expect scores.goal_for(level + 1) is none and tallies.goal_for(level + 1) is none
}

test "a scale with no thresholds has no level, date, goal or plan" {
  scale = Scale.listed([])
  stream = undated([Int.max_value()])
  scores = scores_of(stream, scale)
  expect scores.level() == 0 and scores.reached_at() is none
  expect scores.next() is none and scores.goal_for(1) is none

  sketch = sketch_of(stream, scale)
  expect sketch.level() == 0 and sketch.reached_at() is none
  expect sketch.next() is none and sketch.goal_for(1) is none

  entries = on_day_1([("a", Int.max_value())])
  tallies = tallies_of(entries, scale)
  expect tallies.level() == 0 and tallies.reached_at() is none
  expect tallies.next() is none and tallies.goal_for(1) is none
  expect tallies.cheapest_plan() is none and tallies.cheapest_plan_for(1) is none

  keyed = keyed_sketch_of(entries, scale)
  expect keyed.level() == 0 and keyed.reached_at() is none
  expect keyed.next() is none and keyed.goal_for(1) is none
}

test "negative scores count toward negative thresholds" {
  scale = Scale.listed([-5, -5, 0])
  stream = [Dated { score: -6, day: 1 }, Dated { score: -5, day: 2 }, Dated { score: -1, day: 3 }]
  goal = Goal { level: 3, threshold: 0, missing: 3 }
  scores = scores_of(stream, scale)
  expect scores.level() == 2 and scores.reached_at() == day(3) and scores.next() == goal

  sketch = sketch_of(stream, scale)
  expect sketch.level() == 2 and sketch.reached_at() == day(3) and sketch.next() == goal
}
