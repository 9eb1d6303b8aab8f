// Adds the scores of one band, from 2^bits up to twice that. There are too few of them to raise the
// level past the band, so their counters stay.
fn add_band(edit sketch: Sketch, bits: Int) {
  low = 1 << bits
  count = min(low / 2, 800)
  for n in 0..count { sketch.add(low + n * (low / count), Moment.epoch()) }
}

test "a sketch holds few counters, whatever the size of its scores" {
  precision = each(1, 3, 10)
  var sketch = Sketch.new(precision: precision)
  if each(false, true) { sketch.add(Int.max_value(), Moment.epoch()) }
  for bits in 1..63 {
    add_band(edit sketch, bits)
    expect sketch.ladder.counters.size <= 64 * precision
  }
}

test "a merge of sketches holds few counters" {
  precision = each(1, 3, 10)
  var whole = Sketch.new(precision: precision)
  for bits in reverse 1..63 {
    var part = Sketch.new(precision: precision)
    add_band(edit part, bits)
    expect part.ladder.counters.size <= precision + 1
    whole.merge(part)
    expect whole.ladder.counters.size <= 64 * precision
  }
}
