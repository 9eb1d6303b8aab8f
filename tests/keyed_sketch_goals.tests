// A keyed sketch says what any level takes, by the totals that it has kept.

import eddington { Goal, KeyedSketch }
import ./helpers { Capacity, Level, entries_of, keyed_sketch_of, on_day_1, tallies_of }
import ./model { Increment, Rule, day, totals_of }

fn five_increments() -> KeyedSketch<Text> {
  keyed_sketch_of(on_day_1([("a", 9), ("c", 4), ("b", 4), ("d", 1), ("b", 2)]))
}

test "a keyed sketch says what any level lacks" {
  sketch = five_increments()
  expect sketch.level() == 3
  expect sketch.goal_for(4) == Goal { level: 4, threshold: 4, missing: 1 }
  expect sketch.goal_for(6) == Goal { level: 6, threshold: 6, missing: 4 }
  expect sketch.goal_for(3) == Goal { level: 3, threshold: 3, missing: 0 }
  expect sketch.goal_for(each(0, -1, Int.min_value())) is none
}

test "a keyed sketch's goal for a huge level comes at once" {
  level = each(4_000_000_000, Int.max_value())
  expect five_increments().goal_for(level) == Goal { level, threshold: level, missing: level }
}

test "a key that was forgotten has to reach a far threshold again" {
  entries = on_day_1([("a", 9), ("b", 5), ("c", 2), ("d", 1), ("e", 1), ("c", 2)])
  sketch = keyed_sketch_of(entries, capacity: 4)
  exact = tallies_of(entries)
  expect sketch.level() == 2 and sketch.total("c") == 2
  expect sketch.goal_for(4) == Goal { level: 4, threshold: 4, missing: 2 }
  expect exact.goal_for(4) == Goal { level: 4, threshold: 4, missing: 1 }
  expect sketch.goal_for(9) == Goal { level: 9, threshold: 9, missing: 8 }
}

fn expect_goal(sketch: KeyedSketch<Int>, rule: Rule, stream: [Increment], level: Int) {
  totals = totals_of(stream)
  expect sketch.goal_for(sketch.level() + 1) == sketch.next()
  exact = rule.goal_for(totals.values(), level) else {
    expect sketch.goal_for(level) is none
    return
  }

  goal = sketch.goal_for(level) else panic("the level is on the scale")
  expect goal.level == level and goal.threshold == exact.threshold
  expect goal.missing >= exact.missing and (goal.missing == 0) == (level <= sketch.level())
  if totals.size <= sketch.capacity { expect goal == exact }

  // A total of 0 doesn't tell whether the key was kept.
  if goal.threshold > 0 {
    expect goal == rule.goal_for(totals.keys().map(key => sketch.total(key)), level)
  }
}

test "any goal of a keyed sketch goes by its totals, and is never nearer than the real one" (
  rule: Rule,
  capacity: Capacity,
  ours: List<Increment>,
  theirs: List<Increment>,
  level: Level,
) {
  var sketch = keyed_sketch_of(entries_of(ours), rule.scale(), capacity)
  expect_goal(sketch, rule, ours, level)
  sketch.merge(keyed_sketch_of(entries_of(theirs), rule.scale(), capacity))
  expect_goal(sketch, rule, ours + theirs, level)
}

test "a keyed sketch shows a far level once its goal is met, whatever it forgets meanwhile" (
  rule: Rule,
  capacity: Capacity,
  stream: List<Increment>,
  level: Level,
) {
  var sketch = keyed_sketch_of(entries_of(stream), rule.scale(), capacity)
  goal = sketch.goal_for(level) else return
  for done in 0..goal.missing {
    expect sketch.goal_for(level) == Goal { ..goal, missing: goal.missing - done }
    sketch.add(100 + done, max(goal.threshold, 0), day(0))
    if goal.threshold > 0 { sketch.add(200 + done, goal.threshold - 1, day(0)) }
  }

  expect sketch.level() >= level
}

test "the goal goes by the sketch's totals, so a forgotten key has to reach the threshold again" {
  var sketch = keyed_sketch_of(on_day_1([("a", 9), ("b", 1), ("c", 1)]), capacity: 2)
  goal = Goal { level: 2, threshold: 2, missing: 1 }
  expect sketch.next() == goal and sketch.total("b") == 0

  sketch.add("b", 1, day(2))
  expect sketch.next() == goal and sketch.total("b") == 1
  sketch.add("b", 1, day(3))
  expect sketch.level() == 2 and sketch.reached_at() == day(3)
}

// The keys may be kept, forgotten or new, and each is raised in steps until the sketch counts it.
test "small increments to any keys meet the goal" (
  rule: Rule,
  capacity: Capacity,
  step: Capacity,
  stream: List<Increment>,
) {
  var sketch = keyed_sketch_of(entries_of(stream), rule.scale(), capacity)
  goal = sketch.next() else return

  // A key that isn't there has a total of 0 but counts toward nothing. Those from 8 up are new.
  threshold = max(goal.threshold, 1)
  var missing = goal.missing
  for key in 0..20 {
    if missing == 0 { break }
    if sketch.total(key) >= goal.threshold and key < 8 { continue }
    expect sketch.next() == Goal { ..goal, missing }

    // The first step can be forgotten at once, but that makes room for the rest.
    for _ in 0..=threshold {
      if sketch.total(key) < threshold { sketch.add(key, step, day(0)) }
    }

    expect sketch.total(key) >= goal.threshold
    missing -= 1

    // A passing key doesn't undo that.
    if goal.threshold > 0 { sketch.add(100 + key, 0, day(0)) }
  }

  expect missing == 0 and sketch.level() == goal.level
}
