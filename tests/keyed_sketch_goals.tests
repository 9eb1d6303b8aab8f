// A keyed sketch says what any level takes, by the totals that it has kept.

import eddington { Goal, KeyedSketch, Scale, Tallies }
import ./model { Increment, Rule, day, totals_of }

// The model has eight keys, so most of these have to forget some.
type Capacity = Int where 1 <= it <= 8
type Level = Int where -1 <= it <= 12

fn five_increments() -> KeyedSketch<Text> {
  var sketch = KeyedSketch<Text>.new()
  for (key, amount) in [("a", 9), ("c", 4), ("b", 4), ("d", 1), ("b", 2)] {
    sketch.add(key, amount, day(1))
  }

  sketch
}

test "a keyed sketch says what any level lacks" {
  sketch = five_increments()
  expect sketch.level() == 3
  expect sketch.goal_for(4) == Goal { level: 4, threshold: 4, missing: 1 }
  expect sketch.goal_for(6) == Goal { level: 6, threshold: 6, missing: 4 }
  expect sketch.goal_for(3) == Goal { level: 3, threshold: 3, missing: 0 }
  expect sketch.goal_for(each(0, -1, Int.min_value())) is none
}

test "a keyed sketch's goal for a huge level comes at once" {
  level = each(4_000_000_000, Int.max_value())
  expect five_increments().goal_for(level) == Goal { level, threshold: level, missing: level }
}

test "a key that was forgotten has to reach a far threshold again" {
  var sketch = KeyedSketch<Text>.new(Scale.standard(), 4), exact = Tallies<Text>.new()
  for (key, amount) in [("a", 9), ("b", 5), ("c", 2), ("d", 1), ("e", 1), ("c", 2)] {
    sketch.add(key, amount, day(1))
    exact.add(key, amount, day(1))
  }

  expect sketch.level() == 2 and sketch.total("c") == 2
  expect sketch.goal_for(4) == Goal { level: 4, threshold: 4, missing: 2 }
  expect exact.goal_for(4) == Goal { level: 4, threshold: 4, missing: 1 }
  expect sketch.goal_for(9) == Goal { level: 9, threshold: 9, missing: 8 }
}

fn sketch_of(rule: Rule, capacity: Capacity, stream: [Increment]) -> KeyedSketch<Int> {
  var sketch = KeyedSketch<Int>.new(rule.scale(), capacity)
  for increment in stream {
    sketch.add(increment.key, increment.amount, day(increment.day))
  }

  sketch
}

fn expect_goal(sketch: KeyedSketch<Int>, rule: Rule, stream: [Increment], level: Int) {
  totals = totals_of(stream)
  expect sketch.goal_for(sketch.level() + 1) == sketch.next()
  exact = rule.goal_for(totals.values(), level) else {
    expect sketch.goal_for(level) is none
    return
  }

  goal = sketch.goal_for(level) else panic("the level is on the scale")
  expect goal.level == level and goal.threshold == exact.threshold
  expect goal.missing >= exact.missing and (goal.missing == 0) == (level <= sketch.level())
  if totals.size <= sketch.capacity { expect goal == exact }

  // A total of 0 doesn't tell whether the key was kept.
  if goal.threshold > 0 {
    expect goal == rule.goal_for(totals.keys().map(key => sketch.total(key)), level)
  }
}

test "any goal of a keyed sketch goes by its totals, and is never nearer than the real one" (
  rule: Rule,
  capacity: Capacity,
  ours: List<Increment>,
  theirs: List<Increment>,
  level: Level,
) {
  var sketch = sketch_of(rule, capacity, ours)
  expect_goal(sketch, rule, ours, level)
  sketch.merge(sketch_of(rule, capacity, theirs))
  expect_goal(sketch, rule, ours + theirs, level)
}

test "a keyed sketch shows a far level once its goal is met, whatever it forgets meanwhile" (
  rule: Rule,
  capacity: Capacity,
  stream: List<Increment>,
  level: Level,
) {
  var sketch = sketch_of(rule, capacity, stream)
  goal = sketch.goal_for(level) else return
  for done in 0..goal.missing {
    expect sketch.goal_for(level) == Goal { ..goal, missing: goal.missing - done }
    sketch.add(100 + done, max(goal.threshold, 0), day(0))
    if goal.threshold > 0 { sketch.add(200 + done, goal.threshold - 1, day(0)) }
  }

  expect sketch.level() >= level
}
