import random
import sim

test "the keys that are kept stay within the limit, even when totals tie" {
  capacity = each(1, 2, 9, 200)
  largest = each(0, 1, 3, 60)
  var sketch = KeyedSketch<Int>.new(Scale.standard(), capacity), rng = random.new(1)
  for _ in 0..3000 {
    sketch.add(rng.below(1000), rng.between(0, largest), Moment.epoch())
    expect sketch.kept.totals.size <= max(capacity, 2 * sketch.level())
  }
}

test "a merge leaves no more keys than the limit" {
  var small = KeyedSketch<Int>.new(capacity: 10), large = KeyedSketch<Int>.new(capacity: 1000)
  for key in 0..1000 { large.add(key, key % 4, Moment.epoch()) }
  small.merge(large)
  expect small.level() == 3 and small.kept.totals.size <= 10
}

// Each key has a total of 1, so the level is too low to raise the limit.
fn sketch_with(capacity: Positive, first_key: Int, keys: Int) -> KeyedSketch<Int> {
  var sketch = KeyedSketch<Int>.new(capacity: capacity)
  for n in 0..keys { sketch.add(first_key + n, 1, Moment.epoch()) }
  sketch
}

test "a merge has the capacity of the sketch that's merged into" {
  var large = sketch_with(10, 0, 8), small = sketch_with(2, 100, 2)
  small.merge(large)
  expect small.capacity == 2 and small.kept.totals.size <= 2

  large.merge(sketch_with(2, 100, 2))
  expect large.capacity == 10 and large.kept.totals.size == 10
  large.merge(sketch_with(2, 200, 1))
  expect large.kept.totals.size <= 5
}

// A copy gets a table of the same size, so this counts the room that's spare too.
fn bytes_of(sketch: KeyedSketch<Int>) -> Int {
  var copies = List<KeyedSketch<Int>>()
  sim.bytes_allocated(() => copies.push(sketch))
}

test "a small sketch stays small in memory when a large one is merged into it" {
  capacity = each(2, 10, 300)
  var small = sketch_with(capacity, 0, capacity)
  when_full = bytes_of(small)
  small.merge(sketch_with(20_000, 1000, 20_000))
  expect bytes_of(small) <= when_full
}

// The amounts are 0, so that the level doesn't raise the limit. The times are out of order.
test "a sketch takes no more memory after a long stream than after a short one" {
  keys = each(5, 1000)
  var sketch = KeyedSketch<Int>.new(capacity: 10), rng = random.new(1), most = 0
  for round in 0..30 {
    for _ in 0..200 {
      sketch.add(rng.below(keys), 0, Moment.from_seconds(rng.below(1000)))
      if round == 0 { most = max(most, bytes_of(sketch)) }
    }

    if round % 10 == 9 { sketch.merge(sketch) }
    expect bytes_of(sketch) <= most
  }
}

test "keys are kept up to twice the level, if that's more than the capacity" {
  var sketch = KeyedSketch<Int>.new(capacity: 1)
  for key in 0..6 {
    sketch.add(key, if key < 3 { 9 } else { 1 }, Moment.epoch())
  }

  expect sketch.level() == 3 and sketch.kept.totals.size == 6
  sketch.add(6, 1, Moment.epoch())
  expect sketch.kept.totals.keys().sorted() == [0, 1, 2]
}

// Each time, 11 keys tie for 5 places. If the same lots came up again, or age counted, then the
// oldest key, or the second oldest and so on, would stay much more or less than 5 times in 11.
test "keys that tie are as likely to stay, wherever they stand" {
  by_merge = each(false, true)
  var sketch = sketch_with(10, 0, 5), times_kept = List.filled(11, 0)
  for round in 1..=1100 {
    newcomers = sketch_with(10, 6 * round, 6)
    tied = sketch.kept.totals.keys() + newcomers.kept.totals.keys()
    if by_merge {
      sketch.merge(newcomers)
    } else {
      for key, total in newcomers.kept.totals { sketch.add(key, total, Moment.epoch()) }
    }

    for place, key in tied { times_kept[place] += sketch.total(key) }
  }

  // Fair lots give 500, with a standard deviation of 17.
  expect times_kept.all(times => 430 <= times <= 570)
}

test "the keys that are forgotten are those with the lowest totals" {
  var sketch = KeyedSketch<Int>.new(Scale.linear(100, 1), 8)
  for key in [4, 9, 1, 7, 3, 8, 2, 6, 5] { sketch.add(key, key, Moment.epoch()) }
  expect sketch.kept.totals.keys().sorted() == [6, 7, 8, 9]
}
