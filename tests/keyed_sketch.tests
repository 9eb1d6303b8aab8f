import eddington { DifferentScales, Goal, KeyedSketch, NegativeIncrement, Overflow, Scale }
import ./helpers { Capacity, entries_of, keyed_sketch_of, on_day_1 }
import ./model { Increment, Rule, day, totals_of }

test "busy keys outlast a crowd of keys that are seen once" {
  var sketch = KeyedSketch<Text>.new(capacity: 50)
  for n in 0..1000 {
    sketch.add("busy {n % 10}", 1, day(n))
    sketch.add("passing {n}", 1, day(n))
  }

  expect sketch.level() == 10 and sketch.reached_at() == day(99)
}

test "a total isn't forgotten while a lower one is kept" {
  entries = on_day_1([("a", 100), ("b", 199), ("c", 199)])
  sketch = keyed_sketch_of(entries, Scale.linear(100, 100), 2)
  expect ["a", "b", "c"].map(key => sketch.total(key)).sorted() == [0, 0, 199]
}

test "one stray key doesn't wipe out the busy ones when their totals tie" {
  var sketch = KeyedSketch<Int>.new(Scale.linear(100, 1), 100)
  for key in 0..100 { sketch.add(key, 99, day(1)) }
  sketch.add(-1, 1, day(2))
  for key in 0..100 { sketch.add(key, 30, day(3)) }
  expect sketch.level() == 30
}

test "keys that take turns still raise the level when there are too many of them" {
  keys = each(101, 150)
  var sketch = KeyedSketch<Int>.new(capacity: 100)
  for round in 0..20 {
    for key in 0..keys { sketch.add(key, 1, day(round)) }
  }

  expect sketch.level() == 20
}

test "keys that take turns raise the level when there are three times too many" {
  var sketch = KeyedSketch<Int>.new(capacity: 100)
  for round in 0..20 {
    for key in 0..300 { sketch.add(key, 1, day(round)) }
  }

  // The real level is 20.
  expect sketch.level() == 15
}

test "busy keys that come late aren't shut out by old ones that tie with them" {
  passing = each(30, 60, 90)
  var sketch = KeyedSketch<Text>.new(capacity: 100)
  for n in 0..100 { sketch.add("old {n}", 1, day(0)) }
  for round in 0..50 {
    for n in 0..5 { sketch.add("busy {n}", 1, day(round)) }
    for n in 0..passing { sketch.add("passing {round} {n}", 1, day(round)) }
  }

  expect sketch.level() == 5
}

test "a key that's forgotten starts again, which can cost a level" {
  sketch = keyed_sketch_of(on_day_1([("a", 9), ("b", 1), ("c", 1), ("b", 1)]), capacity: 2)
  expect sketch.level() == 1
}

test "the goal goes by the sketch's totals, so a forgotten key has to reach the threshold again" {
  var sketch = keyed_sketch_of(on_day_1([("a", 9), ("b", 1), ("c", 1)]), capacity: 2)
  goal = Goal { level: 2, threshold: 2, missing: 1 }
  expect sketch.next() == goal and sketch.total("b") == 0

  sketch.add("b", 1, day(2))
  expect sketch.next() == goal and sketch.total("b") == 1
  sketch.add("b", 1, day(3))
  expect sketch.level() == 2 and sketch.reached_at() == day(3)
}

test "a keyed sketch refuses what an exact tally would" {
  var sketch = KeyedSketch<Text>.new()
  sketch.add("full", Int.max_value(), day(1))
  expect sketch.add("full", 1, day(2)) fails Overflow {}
  expect sketch.add("full", -1, day(2)) fails NegativeIncrement { amount: -1 }
  expect sketch.merge(sketch) fails Overflow {}
  expect sketch.merge(KeyedSketch<Text>.new(Scale.squares())) fails DifferentScales {}
}

fn expect_bounds(sketch: KeyedSketch<Int>, rule: Rule, stream: [Increment]) {
  totals = totals_of(stream)
  expect sketch.level() <= rule.level(totals.values())
  expect rule.is_safe_date(stream, sketch.level(), sketch.reached_at())
}

test "a keyed sketch never overstates, and is exact while every key fits" (
  rule: Rule,
  capacity: Capacity,
  stream: List<Increment>,
) {
  var sketch = KeyedSketch<Int>.new(rule.scale(), capacity)
  for at, increment in stream {
    before = sketch.level()
    sketch.add(increment.key, increment.amount, day(increment.day))
    expect sketch.level() >= before
    expect_bounds(sketch, rule, stream[..=at])

    totals = totals_of(stream[..=at]).values()
    if totals.size <= capacity {
      expect sketch.level() == rule.level(totals) and sketch.next() == rule.goal(totals)
    }
  }

  goal = sketch.next() else return
  for n in 0..goal.missing { sketch.add(100 + n, max(goal.threshold, 0), day(0)) }
  expect sketch.level() == goal.level
}

// The keys may be kept, forgotten or new, and each is raised in steps until the sketch counts it.
test "small increments to any keys meet the goal" (
  rule: Rule,
  capacity: Capacity,
  step: Capacity,
  stream: List<Increment>,
) {
  var sketch = keyed_sketch_of(entries_of(stream), rule.scale(), capacity)
  goal = sketch.next() else return

  // A key that isn't there has a total of 0 but counts toward nothing. Those from 8 up are new.
  threshold = max(goal.threshold, 1)
  var missing = goal.missing
  for key in 0..20 {
    if missing == 0 { break }
    if sketch.total(key) >= goal.threshold and key < 8 { continue }
    expect sketch.next() == Goal { ..goal, missing }

    // The first step can be forgotten at once, but that makes room for the rest.
    for _ in 0..=threshold {
      if sketch.total(key) < threshold { sketch.add(key, step, day(0)) }
    }

    expect sketch.total(key) >= goal.threshold
    missing -= 1

    // A passing key doesn't undo that.
    if goal.threshold > 0 { sketch.add(100 + key, 0, day(0)) }
  }

  expect missing == 0 and sketch.level() == goal.level
}

test "merged keyed sketches never overstate, and are exact while every key fits" (
  rule: Rule,
  capacity: Capacity,
  parts: List<List<Increment>>,
) {
  var whole = KeyedSketch<Int>.new(rule.scale(), capacity), stream = List<Increment>()
  for at, part in parts {
    var sketch = keyed_sketch_of(entries_of(part), rule.scale(), capacity)
    if at % 2 == 0 { swap(edit whole, edit sketch) }
    whole.merge(sketch)
    stream.extend(part)
    expect_bounds(whole, rule, stream)

    totals = totals_of(stream).values()
    if totals.size <= capacity { expect whole.level() == rule.level(totals) }
  }
}

test "a merge into a sketch with room is exact, however small the other's capacity" (
  rule: Rule,
  capacity: Capacity,
  ours: List<Increment>,
  stream: List<Increment>,
) {
  theirs = stream.filter(increment => increment.key < capacity)
  var roomy = keyed_sketch_of(entries_of(ours), rule.scale(), 8)
  roomy.merge(keyed_sketch_of(entries_of(theirs), rule.scale(), capacity))

  totals = totals_of(ours + theirs)
  expect totals.all((key, total) => roomy.total(key) == total)
  expect roomy.level() == rule.level(totals.values()) and roomy.next() == rule.goal(totals.values())
}
