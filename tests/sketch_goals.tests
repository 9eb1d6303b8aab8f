// A sketch of finished scores says what it needs to show any level.

import eddington { Goal, Scale, Sketch }
import ./helpers { Precision, SketchLevel, SketchScore, sketch_of, undated, with_days }
import ./model { Dated, Rule, day }

const six_scores: List<Int> = [12, 7, 7, 3, 1, 30]

test "a sketch says what any level lacks" {
  sketch = sketch_of(undated(six_scores))
  expect sketch.level() == 4 and sketch.goal_for(5) == sketch.next()
  for (level, missing) in [(5, 1), (7, 3), (12, 10), (31, 31), (4, 0), (1, 0)] {
    expect sketch.goal_for(level) == Goal { level, threshold: level, missing }
  }

  expect sketch.goal_for(each(0, -1, Int.min_value())) is none
}

test "a sketch's goals end at the top of a list" {
  sketch = sketch_of(undated(six_scores), Scale.listed([5, 10, 10, 42]))
  expect sketch.level() == 2
  expect sketch.goal_for(3) == Goal { level: 3, threshold: 10, missing: 1 }
  expect sketch.goal_for(4) == Goal { level: 4, threshold: 42, missing: 4 }
  expect sketch.goal_for(5) is none
}

test "a sketch's goals end at the last square that fits an Int" {
  sketch = sketch_of(undated(six_scores), Scale.squares())
  expect sketch.level() == 2
  expect sketch.goal_for(5) == Goal { level: 5, threshold: 25, missing: 4 }
  expect sketch.goal_for(3_037_000_499)?.threshold == 9_223_372_030_926_249_001
  expect sketch.goal_for(3_037_000_500) is none
}

test "merged sketches count the far scores of both" {
  var ours = sketch_of(undated([4, 90, 150])), theirs = sketch_of(undated([2, 2, 60, 150]))
  if each(false, true) { swap(edit ours, edit theirs) }
  ours.merge(theirs)
  expect ours.level() == 4
  for (level, missing) in [(60, 56), (100, 98), (151, 151)] {
    expect ours.goal_for(level) == Goal { level, threshold: level, missing }
  }
}

fn up_to(last: Int) -> List<Int> { List.filled_by(last, at => at + 1) }

test "a sketch of rising scores says how many more for 1,000" {
  sketch = sketch_of(undated(up_to(1200)))
  expect sketch.goal_for(1000) == Goal { level: 1000, threshold: 1000, missing: 799 }
  expect sketch.goal_for(100) == Goal { level: 100, threshold: 100, missing: 0 }
}

// Adds scores of one size until the sketch shows a level, and returns how many that took.
fn scores_until(sketch: Sketch, score: Int, level: Int) -> Int {
  var later = copy sketch, added = 0
  while later.level() < level {
    later.add(score, day(2))
    added += 1
  }

  added
}

test "a far goal asks for scores that won't be rounded below its level" {
  expect sketch_of(undated(List.filled(1001, 1001))).level() == 1000

  sketch = sketch_of(undated(up_to(1200)))
  expect sketch.goal_for(1001) == Goal { level: 1001, threshold: 1008, missing: 808 }
  expect scores_until(sketch, 1008, 1001) == 808
}

test "the coarsest sketch asks for the next level's own threshold, and past it for the top one" {
  stream = List.filled_by(6, at => Dated { score: 6, day: u8(at + 1) })
  sketch = sketch_of(stream, Scale.listed(up_to(7)), 1)
  expect sketch.level() == 4 and sketch.reached_at() == day(4)
  expect sketch.goal_for(5) == Goal { level: 5, threshold: 5, missing: 3 }
  expect sketch.goal_for(6) == Goal { level: 6, threshold: 7, missing: 6 }
  expect sketch.goal_for(7) == Goal { level: 7, threshold: 7, missing: 7 }
}

test "past the last round rank, a goal asks for scores that meet the top level's threshold" {
  sketch = sketch_of(undated([1003, 1000, 999]), Scale.listed(up_to(1003)))
  expect sketch.goal_for(1002) == Goal { level: 1002, threshold: 1003, missing: 1001 }
  expect scores_until(sketch, each(1003, Int.max_value()), 1002) == 1001
}

test "the top of a short list takes no more scores than its level" {
  var sketch = Sketch.new(Scale.listed(up_to(365)))
  expect sketch.goal_for(365) == Goal { level: 365, threshold: 365, missing: 365 }
  for _ in 0..364 { sketch.add(400, day(1)) }
  expect sketch.level() == 364 and sketch.next() == Goal { level: 365, threshold: 365, missing: 1 }
  sketch.add(365, day(2))
  expect sketch.level() == 365 and sketch.reached_at() == day(2) and sketch.next() is none
}

test "scores at the top of a long list count toward it, also after a merge" {
  scale = Scale.listed(up_to(10_000))
  empty = Sketch.new(scale)
  expect empty.goal_for(9984) == Goal { level: 9984, threshold: 9984, missing: 9984 }
  expect empty.goal_for(9990) == Goal { level: 9990, threshold: 10_000, missing: 9990 }
  expect sketch_of(undated(List.filled(10_000, 20_000)), scale).level() == 10_000

  var half = sketch_of(undated(List.filled(5000, 20_000)), scale)
  half.merge(half)
  expect half.level() == 10_000
}

test "the top of the squares takes no more scores than its level" {
  level = 3_037_000_499
  expect Sketch.new(Scale.squares()).goal_for(level)
    == Goal { level, threshold: 9_223_372_030_926_249_001, missing: level }
}

test "a score at the top of a straight line counts toward it" {
  most = Int.max_value()
  (scale, level, threshold) =
    each((Scale.standard(), most, most), (Scale.linear(2, 2), most / 2, most - 1))
  sketch = sketch_of(undated([most]), scale, each(1, 100))
  expect sketch.goal_for(level) == Goal { level, threshold, missing: level - 1 }
}

test "a sketch that's fine enough has an exact goal for the highest level" {
  most = Int.max_value()
  sketch = sketch_of(undated([most]), precision: most)
  expect sketch.goal_for(most) == Goal { level: most, threshold: most, missing: most - 1 }
}

// Checks a goal against the exact one, and then meets it.
fn expect_goal(sketch: Sketch, level: Int, exact: Goal?) {
  expect sketch.goal_for(sketch.level() + 1) == sketch.next()
  expect (sketch.goal_for(level) is none) == (exact is none)
  goal = sketch.goal_for(level) else return
  least = exact else return
  expect goal.level == level and goal.threshold >= least.threshold and goal.missing >= least.missing
  expect goal.missing <= level and goal.missing == scores_until(sketch, goal.threshold, level)
  if level <= sketch.level() { expect goal == least }

  // A threshold is only raised as far as it has to be.
  if goal.threshold > least.threshold {
    lower = undated(List.filled(level, goal.threshold - 1))
    expect sketch_of(lower, sketch.scale, sketch.precision).level() < level
  }
}

test "any goal of a sketch is just enough to show its level, and never nearer than the real one" (
  rule: Rule,
  precision: Precision,
  ours: List<SketchScore>,
  theirs: List<SketchScore>,
  level: SketchLevel,
) {
  all = (ours + theirs).map(score => Int(score))
  var sketch = sketch_of(undated(all[..ours.size]), rule.scale(), precision)
  expect_goal(sketch, level, rule.goal_for(all[..ours.size], level))
  sketch.merge(sketch_of(undated(all[ours.size..]), rule.scale(), precision))
  expect_goal(sketch, level, rule.goal_for(all, level))
}

// Each level is asked for at each point of the way to the top. The thresholds tie in twos or not.
test "a sketch's goals are just enough near the top of any list" {
  top = each(1..=11)
  ties = each(1, 2)
  thresholds = up_to(top).map(level => level / ties)
  var sketch = Sketch.new(Scale.listed(thresholds), each(1, 2, 3)), added = 0
  while sketch.level() < top {
    for at, threshold in thresholds {
      level = at + 1
      expect_goal(sketch, level, Goal { level, threshold, missing: max(level - added, 0) })
    }

    sketch.add(top, day(1))
    added += 1
  }
}

test "the top level's goal is the exact one, however the scores were split and merged" (
  top: SketchLevel,
  precision: Precision,
  parts: List<List<SketchScore>>,
) {
  scale = Scale.listed(up_to(max(top, 0)))
  var whole = Sketch.new(scale, precision), at_top = 0
  for at, part in parts {
    var sketch = sketch_of(undated(part.map(score => Int(score))), scale, precision)
    if at % 2 == 0 { swap(edit whole, edit sketch) }
    whole.merge(sketch)
    at_top += part.count(score => score >= top)

    exact = Goal { level: top, threshold: top, missing: max(top - at_top, 0) }
    expect whole.goal_for(top) == if top >= 1 { some(exact) } else { none }
    expect whole.level() <= max(top, 0) and (whole.level() >= top) == (at_top >= top)
  }
}

test "meeting a sketch's goal raises its level" (
  rule: Rule,
  precision: Precision,
  small: List<(SketchScore, u8)>,
) {
  var sketch = sketch_of(with_days(small), rule.scale(), precision)
  goal = sketch.next() else {
    expect rule.threshold(sketch.level() + 1) is none
    return
  }

  for _ in 0..goal.missing {
    expect sketch.level() == goal.level - 1
    sketch.add(goal.threshold, day(0))
  }

  expect sketch.level() == goal.level
}
