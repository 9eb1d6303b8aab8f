import random

test "the keys that are kept stay within the limit, even when totals tie" {
  capacity = each(1, 2, 9, 200)
  largest = each(0, 1, 3, 60)
  var sketch = KeyedSketch<Int>.new(Scale.standard(), capacity), rng = random.new(1)
  for _ in 0..3000 {
    sketch.add(rng.below(1000), rng.between(0, largest), Moment.epoch())
    expect sketch.tallies.totals.size <= max(capacity, 2 * sketch.level())
  }
}

test "a merge leaves no more keys than the limit" {
  var small = KeyedSketch<Int>.new(capacity: 10), large = KeyedSketch<Int>.new(capacity: 1000)
  for key in 0..1000 { large.add(key, key % 4, Moment.epoch()) }
  small.merge(large)
  expect small.level() == 3 and small.tallies.totals.size <= 10
}
