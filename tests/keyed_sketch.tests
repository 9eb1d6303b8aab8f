import eddington { DifferentScales, KeyedSketch, NegativeIncrement, Overflow, Scale }
import ./model { Increment, Rule, day, totals_of }

// The model has eight keys, so most of these have to forget some.
type Capacity = Int where 1 <= it <= 8

test "busy keys outlast a crowd of keys that are seen once" {
  var sketch = KeyedSketch<Text>.new(capacity: 50)
  for n in 0..1000 {
    sketch.add("busy {n % 10}", 1, day(n))
    sketch.add("passing {n}", 1, day(n))
  }

  expect sketch.level() == 10 and sketch.reached_at() == day(99)
}

test "a key that's forgotten starts again, which can cost a level" {
  var sketch = KeyedSketch<Text>.new(capacity: 2)
  for (key, amount) in [("a", 9), ("b", 1), ("c", 1), ("b", 1)] { sketch.add(key, amount, day(1)) }
  expect sketch.level() == 1
}

test "a keyed sketch refuses what an exact tally would" {
  var sketch = KeyedSketch<Text>.new()
  sketch.add("full", Int.max_value(), day(1))
  expect sketch.add("full", 1, day(2)) fails Overflow {}
  expect sketch.add("full", -1, day(2)) fails NegativeIncrement { amount: -1 }
  expect sketch.merge(sketch) fails Overflow {}
  expect sketch.merge(KeyedSketch<Text>.new(Scale.squares())) fails DifferentScales {}
}

fn expect_bounds(sketch: KeyedSketch<Int>, rule: Rule, stream: [Increment]) {
  totals = totals_of(stream)
  expect sketch.level() <= rule.level(totals.values())
  expect rule.is_safe_date(stream, sketch.level(), sketch.reached_at())
}

test "a keyed sketch never overstates, and is exact while every key fits" (
  rule: Rule,
  capacity: Capacity,
  stream: List<Increment>,
) {
  var sketch = KeyedSketch<Int>.new(rule.scale(), capacity)
  for at, increment in stream {
    before = sketch.level()
    sketch.add(increment.key, increment.amount, day(increment.day))
    expect sketch.level() >= before
    expect_bounds(sketch, rule, stream[..=at])

    totals = totals_of(stream[..=at]).values()
    if totals.size <= capacity {
      expect sketch.level() == rule.level(totals) and sketch.next() == rule.goal(totals)
    }
  }

  goal = sketch.next() else return
  for n in 0..goal.missing { sketch.add(100 + n, max(goal.threshold, 0), day(0)) }
  expect sketch.level() == goal.level
}

test "merged keyed sketches never overstate, and are exact while every key fits" (
  rule: Rule,
  capacity: Capacity,
  parts: List<List<Increment>>,
) {
  var whole = KeyedSketch<Int>.new(rule.scale(), capacity), stream = List<Increment>()
  for at, part in parts {
    var sketch = KeyedSketch<Int>.new(rule.scale(), capacity)
    for increment in part {
      sketch.add(increment.key, increment.amount, day(increment.day))
    }

    if at % 2 == 0 { swap(edit whole, edit sketch) }
    whole.merge(sketch)
    stream.extend(part)
    expect_bounds(whole, rule, stream)

    totals = totals_of(stream).values()
    if totals.size <= capacity { expect whole.level() == rule.level(totals) }
  }
}

test "a merge into a sketch with room is exact, however small the other's capacity" (
  rule: Rule,
  capacity: Capacity,
  ours: List<Increment>,
  stream: List<Increment>,
) {
  theirs = stream.filter(increment => increment.key < capacity)
  var roomy = KeyedSketch<Int>.new(rule.scale(), 8)
  var other = KeyedSketch<Int>.new(rule.scale(), capacity)
  for increment in ours {
    roomy.add(increment.key, increment.amount, day(increment.day))
  }

  for increment in theirs {
    other.add(increment.key, increment.amount, day(increment.day))
  }

  roomy.merge(other)

  // A key that was forgotten would show once it grows.
  var totals = totals_of(ours + theirs)
  for key, _ in copy totals {
    roomy.add(key, 1, day(0))
    totals.increment(key)
    expect roomy.level() == rule.level(totals.values())
    expect roomy.next() == rule.goal(totals.values())
  }
}
