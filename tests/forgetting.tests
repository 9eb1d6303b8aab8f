// A keyed sketch says whether it has ever forgotten a key, and is exact until it has.

import eddington { DifferentScales, KeyedSketch, NegativeIncrement, Overflow, Scale }
import ./model { day }

fn sketch_of(capacity: Int, entries: [(Text, Int)]) -> KeyedSketch<Text> {
  var sketch = KeyedSketch<Text>.new(capacity: capacity)
  for (key, amount) in entries { sketch.add(key, amount, day(1)) }
  sketch
}

test "idle keys hold a sketch low unless it has room for the busy ones too, and it says so" {
  set_time_limit(120s)
  (capacity, level, has_forgotten) = each((10_000, 2, true), (16_000, 100, false))
  var sketch = KeyedSketch<Int>.new(capacity: capacity)
  for key in 0..10_000 { sketch.add(key, 2, day(1)) }
  expect sketch.level() == 2 and not sketch.has_forgotten()

  for _ in 0..100 {
    for key in 10_000..16_000 { sketch.add(key, 1, day(2)) }
  }

  expect sketch.level() == level and sketch.has_forgotten() == has_forgotten
}

test "one key too many makes a sketch forget, and so any that merges it in" {
  var sketch = sketch_of(4, [("a", 9), ("b", 5), ("c", 2), ("d", 1)])
  expect not sketch.has_forgotten()
  expect sketch.add("e", -1, day(1)) fails NegativeIncrement { amount: -1 }
  expect not sketch.has_forgotten()
  sketch.add("e", 1, day(1))
  expect sketch.has_forgotten()

  var roomy = sketch_of(100, [])
  roomy.merge(sketch)
  expect roomy.has_forgotten()
}

test "a merge only forgets if the keys of both sides don't fit" {
  var ours = sketch_of(4, [("a", 1), ("b", 1), ("c", 1)])
  (key, has_forgotten) = each(("c", false), ("e", true))
  theirs = sketch_of(4, [(key, 1), ("d", 1)])
  ours.merge(theirs)
  expect ours.has_forgotten() == has_forgotten and not theirs.has_forgotten()
}

test "keys that the level makes room for aren't forgotten" {
  sketch = sketch_of(1, [("a", 5), ("b", 5)])
  expect sketch.level() == 2 and not sketch.has_forgotten()
}

test "a key with a total of 0 counts as forgotten" {
  expect sketch_of(1, [("a", 0), ("b", 0)]).has_forgotten()
}

test "a merge that's refused doesn't pass on that the other side has forgotten" {
  var ours = sketch_of(4, [("a", Int.max_value())])
  theirs = sketch_of(1, [("a", 1), ("b", 0), ("c", 0)])
  var squares = KeyedSketch<Text>.new(Scale.squares())
  expect theirs.has_forgotten()
  expect ours.merge(theirs) fails Overflow {}
  expect squares.merge(theirs) fails DifferentScales {}
  expect not ours.has_forgotten() and not squares.has_forgotten()
}
