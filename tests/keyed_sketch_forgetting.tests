// Which keys a keyed sketch forgets, and what that does to its level. It says whether it has ever
// forgotten one, and is exact until it has.

import eddington { DifferentScales, KeyedSketch, NegativeIncrement, Overflow, Scale, Tallies }
import ./helpers { Capacity, keyed_sketch_of, on_day_1, tallies_of }
import ./model { Increment, Rule, day }

test "busy keys outlast a crowd of keys that are seen once" {
  var sketch = KeyedSketch<Text>.new(capacity: 50)
  for n in 0..1000 {
    sketch.add("busy {n % 10}", 1, day(n))
    sketch.add("passing {n}", 1, day(n))
  }

  expect sketch.level() == 10 and sketch.reached_at() == day(99)
}

test "a total isn't forgotten while a lower one is kept" {
  entries = on_day_1([("a", 100), ("b", 199), ("c", 199)])
  sketch = keyed_sketch_of(entries, Scale.linear(100, 100), 2)
  expect ["a", "b", "c"].map(key => sketch.total(key)).sorted() == [0, 0, 199]
}

test "one stray key doesn't wipe out the busy ones when their totals tie" {
  var sketch = KeyedSketch<Int>.new(Scale.linear(100, 1), 100)
  for key in 0..100 { sketch.add(key, 99, day(1)) }
  sketch.add(-1, 1, day(2))
  for key in 0..100 { sketch.add(key, 30, day(3)) }
  expect sketch.level() == 30
}

test "keys that take turns still raise the level when there are too many of them" {
  keys = each(101, 150)
  var sketch = KeyedSketch<Int>.new(capacity: 100)
  for round in 0..20 {
    for key in 0..keys { sketch.add(key, 1, day(round)) }
  }

  expect sketch.level() == 20
}

test "keys that take turns raise the level when there are three times too many" {
  var sketch = KeyedSketch<Int>.new(capacity: 100)
  for round in 0..20 {
    for key in 0..300 { sketch.add(key, 1, day(round)) }
  }

  // The real level is 20.
  expect sketch.level() == 15
}

test "busy keys that come late aren't shut out by old ones that tie with them" {
  passing = each(30, 60, 90)
  var sketch = KeyedSketch<Text>.new(capacity: 100)
  for n in 0..100 { sketch.add("old {n}", 1, day(0)) }
  for round in 0..50 {
    for n in 0..5 { sketch.add("busy {n}", 1, day(round)) }
    for n in 0..passing { sketch.add("passing {round} {n}", 1, day(round)) }
  }

  expect sketch.level() == 5
}

test "a key that's forgotten starts again, which can cost a level" {
  sketch = keyed_sketch_of(on_day_1([("a", 9), ("b", 1), ("c", 1), ("b", 1)]), capacity: 2)
  expect sketch.level() == 1
}

test "idle keys hold a sketch low unless it has room for the busy ones too, and it says so" {
  set_time_limit(120s)
  (capacity, level, has_forgotten) =
    each((10_000, 2, true), (12_000, 100, true), (16_000, 100, false))
  var sketch = KeyedSketch<Int>.new(capacity: capacity)
  for key in 0..10_000 { sketch.add(key, 2, day(1)) }
  expect sketch.level() == 2 and not sketch.has_forgotten()

  for _ in 0..100 {
    for key in 10_000..16_000 { sketch.add(key, 1, day(2)) }
  }

  expect sketch.level() == level and sketch.has_forgotten() == has_forgotten
}

test "one key too many makes a sketch forget, and so any that merges it in" {
  var sketch = keyed_sketch_of(on_day_1([("a", 9), ("b", 5), ("c", 2), ("d", 1)]), capacity: 4)
  expect not sketch.has_forgotten()
  expect sketch.add("e", -1, day(1)) fails NegativeIncrement { amount: -1 }
  expect not sketch.has_forgotten()
  sketch.add("e", 1, day(1))
  expect sketch.has_forgotten()

  var roomy = KeyedSketch<Text>.new(capacity: 100)
  roomy.merge(sketch)
  expect roomy.has_forgotten()
}

test "a merge only forgets if the keys of both sides don't fit" {
  var ours = keyed_sketch_of(on_day_1([("a", 1), ("b", 1), ("c", 1)]), capacity: 4)
  (key, has_forgotten) = each(("c", false), ("e", true))
  theirs = keyed_sketch_of(on_day_1([(key, 1), ("d", 1)]), capacity: 4)
  ours.merge(theirs)
  expect ours.has_forgotten() == has_forgotten and not theirs.has_forgotten()
}

test "keys that the level makes room for aren't forgotten" {
  sketch = keyed_sketch_of(on_day_1([("a", 5), ("b", 5)]), capacity: 1)
  expect sketch.level() == 2 and not sketch.has_forgotten()
}

test "a key with a total of 0 counts as forgotten" {
  expect keyed_sketch_of(on_day_1([("a", 0), ("b", 0)]), capacity: 1).has_forgotten()
}

test "a merge that's refused doesn't pass on that the other side has forgotten" {
  var ours = keyed_sketch_of(on_day_1([("a", Int.max_value())]), capacity: 4)
  theirs = keyed_sketch_of(on_day_1([("a", 1), ("b", 0), ("c", 0)]), capacity: 1)
  var squares = KeyedSketch<Text>.new(Scale.squares())
  expect theirs.has_forgotten()
  expect ours.merge(theirs) fails Overflow {}
  expect squares.merge(theirs) fails DifferentScales {}
  expect not ours.has_forgotten() and not squares.has_forgotten()
}

test "a total that was forgotten can't overflow, though it does in an exact tally" {
  most = Int.max_value()
  entries = on_day_1([("a", most), ("b", 5), ("c", 1)])
  var sketch = keyed_sketch_of(entries, Scale.listed([1]), 2)
  expect sketch.has_forgotten() and sketch.total("b") == 0 and sketch.total("c") == 0
  sketch.add("b", most, day(1))
  expect sketch.total("b") == most
  expect sketch.add("a", 1, day(1)) fails Overflow {}

  var exact = tallies_of(entries, Scale.listed([1]))
  expect exact.add("b", most, day(1)) fails Overflow {}
  expect exact.add("a", 1, day(1)) fails Overflow {}
}

// A sketch beside an exact tally of the same stream. `has_overrun` is whether the stream, or one
// that was merged into it, has ever had more keys than its sketch had room for.
data Pair { sketch: KeyedSketch<Int>, exact: Tallies<Int>, has_overrun: Bool = false }

fn Pair.new(rule: Rule, capacity: Capacity) -> Pair {
  Pair {
    sketch: KeyedSketch<Int>.new(rule.scale(), capacity),
    exact: Tallies<Int>.new(rule.scale()),
  }
}

fn Pair.compare(edit self) {
  if @exact.totals.size > max(@sketch.capacity, 2 * @exact.level()) { @has_overrun = true }
  expect @sketch.has_forgotten() == @has_overrun
  if @has_overrun { return }

  expect @sketch.level() == @exact.level() and @sketch.next() == @exact.next()
  for key in 0..=7 { expect @sketch.total(key) == @exact.total(key) }
  for level in 0..=9 { expect @sketch.goal_for(level) == @exact.goal_for(level) }
}

test "a sketch says it has forgotten a key just when it has, and until then is an exact tally" (
  rule: Rule,
  capacity: Capacity,
  parts: List<(Capacity, List<Increment>)>,
) {
  var whole = Pair.new(rule, capacity)
  for at, (part_capacity, stream) in parts {
    var part = Pair.new(rule, part_capacity)
    for done, increment in stream {
      edit pair = if done % 3 == 2 { whole } else { part }
      pair.sketch.add(increment.key, increment.amount, day(increment.day))
      pair.exact.add(increment.key, increment.amount, day(increment.day))
      pair.compare()
    }

    if at % 2 == 1 { swap(edit whole, edit part) }
    whole.sketch.merge(part.sketch)
    whole.exact.merge(part.exact)
    if part.has_overrun { whole.has_overrun = true }
    whole.compare()
  }
}
