// What the tests share: the ranges that they draw from, and ways to fill and read a tracker. These
// call the package, so they're kept apart from the model.

import eddington { KeyedSketch, Plan, Scale, Scores, Sketch, Tallies }
import sim
import time
import ./model { Dated, Few, Increment, day }

// Small scores often tie, with each other and with a threshold.
pub type Small = Int where -2 <= it <= 20

// These lie on both sides of the levels that short streams reach, and of the uneven scale's top.
pub type Level = Int where -1 <= it <= 12

// These are coarse enough that a short stream loses something to rounding.
pub type Precision = Int where 1 <= it <= 4

// A Sketch rounds nothing below twice its precision, so its scores and levels go further.
pub type SketchScore = Int where -2 <= it <= 40
pub type SketchLevel = Int where -1 <= it <= 15

// The model has eight keys, so most of these have to forget some.
pub type Capacity = Int where 1 <= it <= 8

// Three trackers take scores and merge with each other, or with themselves, in any order.
pub type Which = Int where 0 <= it <= 2
pub type Step = add(Which, Few, Few, i8) | merge(Which, Which)
pub type Steps = List<Step> where it.size <= 16

pub fn scores_of(stream: [Dated], scale: Scale = Scale.standard()) -> Scores {
  var scores = Scores.new(scale)
  for dated in stream { scores.add(dated.score, day(dated.day)) }
  scores
}

pub fn sketch_of(stream: [Dated], scale: Scale = Scale.standard(), precision: Int = 100) -> Sketch {
  var sketch = Sketch.new(scale, precision)
  for dated in stream { sketch.add(dated.score, day(dated.day)) }
  sketch
}

// Makes a stream of scores that were all finished on day 1.
pub fn undated(scores: [Int]) -> List<Dated> { scores.map(score => Dated { score, day: 1 }) }

pub fn with_days(stream: [(SketchScore, u8)]) -> List<Dated> {
  stream.map(((score, number)) => Dated { score, day: number })
}

// The arguments of a keyed `add`: a key, an amount and a time.
pub type Entry<K> = (K, Int, Moment)

pub fn tallies_of<K: Key + Copy + Owned>(
  entries: [Entry<K>],
  scale: Scale = Scale.standard(),
) -> Tallies<K> {
  var tallies = Tallies<K>.new(scale)
  for (key, amount, at) in entries { tallies.add(key, amount, at) }
  tallies
}

pub fn keyed_sketch_of<K: Key + Copy + Owned>(
  entries: [Entry<K>],
  scale: Scale = Scale.standard(),
  capacity: Int = 10_000,
) -> KeyedSketch<K> {
  var sketch = KeyedSketch<K>.new(scale, capacity)
  for (key, amount, at) in entries { sketch.add(key, amount, at) }
  sketch
}

pub fn entries_of(stream: [Increment]) -> List<Entry<Int>> {
  stream.map(increment => (Int(increment.key), Int(increment.amount), day(increment.day)))
}

// Makes entries of keys and amounts that were all added on day 1.
pub fn on_day_1(amounts: [(Text, Int)]) -> List<Entry<Text>> {
  amounts.map(((key, amount)) => (key, amount, day(1)))
}

pub fn year(number: Int) -> Moment {
  time.parse("{number}-01-01T00:00:00Z") else panic("there's no year {number}")
}

// Its increments are listed by paper, and so are out of order.
pub fn citation_report() -> List<Entry<Text>> {
  [
    ("Moths", 2, year(2010)),
    ("Moths", 1, year(2011)),
    ("Moths", 4, year(2026)),
    ("Owls", 1, year(2012)),
    ("Owls", 1, year(2013)),
    ("Owls", 3, year(2025)),
  ]
}

// A sort would have to copy the history, so an answer that allocates nothing didn't take one.
pub fn is_dated_without_a_sort<K: Key + Copy + Owned>(tallies: Tallies<K>) -> Bool {
  sim.bytes_allocated(() => { _ = tallies.reached_at() }) == 0
}

// Writes a plan as in "mon+1, tue+2, 0 new, cost 3".
pub fn describe(answer: Plan<Text>?) -> Text {
  plan = answer else return "no plan"
  top_ups = plan.top_ups.map(top_up => "{top_up.key}+{top_up.amount}, ").join("")
  "{top_ups}{plan.new_keys} new, cost {plan.cost}"
}
