// The level of a sketch of finished scores stays close below the exact one, also after merges.

import eddington { DifferentPrecisions, DifferentScales, Overflow, Scale, Sketch }
import ./helpers { Precision, SketchScore, sketch_of, with_days }
import ./model { Dated, Rule, day }

fn expect_bounds(sketch: Sketch, rule: Rule, stream: [Dated]) {
  exact = rule.level(stream.map(dated => dated.score))
  expect sketch.level() <= exact
  expect exact == 0 or (exact - sketch.level()) * sketch.precision < exact

  // The scores up to its date really do reach its level.
  expect (sketch.reached_at() is none) == (sketch.level() == 0)
  date = sketch.reached_at() else return
  so_far = stream.filter(dated => day(dated.day) <= date)
  expect rule.level(so_far.map(dated => dated.score)) >= sketch.level()
}

test "rounding can cost a few levels" {
  var sketch = Sketch.new(Scale.standard(), 4)
  for n in 1..=19 { sketch.add(19, day(n)) }
  expect sketch.level() == 16 and sketch.reached_at() == day(16)
}

test "a sketch stays close below the exact level" (
  rule: Rule,
  precision: Precision,
  small: List<(SketchScore, u8)>,
) {
  stream = with_days(small)
  for size in 0..=stream.size {
    expect_bounds(sketch_of(stream[..size], rule.scale(), precision), rule, stream[..size])
  }
}

test "any scores keep a sketch in bounds" (rule: Rule, precision: Precision, stream: List<Dated>) {
  expect_bounds(sketch_of(stream, rule.scale(), precision), rule, stream)
}

test "merged sketches stay in the same bounds" (
  rule: Rule,
  precision: Precision,
  parts: List<List<(SketchScore, u8)>>,
) {
  var whole = Sketch.new(rule.scale(), precision), stream = List<Dated>()
  for at, part in parts {
    var sketch = sketch_of(with_days(part), rule.scale(), precision)
    if at % 2 == 0 { swap(edit whole, edit sketch) }
    whole.merge(sketch)
    stream.extend(with_days(part))
    expect_bounds(whole, rule, stream)
  }
}

test "only sketches that are alike can be merged" {
  var sketch = Sketch.new()
  expect sketch.merge(Sketch.new(Scale.squares())) fails DifferentScales {}
  expect sketch.merge(Sketch.new(precision: 10)) fails DifferentPrecisions {}
}

test "a merge is refused for different scales before different precisions" {
  var sketch = Sketch.new()
  expect sketch.merge(Sketch.new(Scale.squares(), 10)) fails DifferentScales {}
}

test "merges are quick at huge levels, and refuse to overflow" {
  var sketch = Sketch.new(precision: Int.max_value())
  sketch.add(Int.max_value(), day(0))
  for _ in 0..62 { sketch.merge(sketch) }
  expect sketch.level() == 1 << 62
  expect sketch.merge(sketch) fails Overflow {}
  expect sketch.level() == 1 << 62
}
