// The level of a keyed sketch is never above the exact one, also after merges.

import eddington { DifferentScales, KeyedSketch, NegativeIncrement, Overflow, Scale, Tallies }
import ./helpers { Capacity, entries_of, keyed_sketch_of }
import ./model { Increment, Rule, day, totals_of }
import ./wide_streams { Event, all_totals, draw_events, expect_safe_date, feed }

test "a keyed sketch refuses what an exact tally would" {
  var sketch = KeyedSketch<Text>.new()
  sketch.add("full", Int.max_value(), day(1))
  expect sketch.add("full", 1, day(2)) fails Overflow {}
  expect sketch.add("full", -1, day(2)) fails NegativeIncrement { amount: -1 }
  expect sketch.merge(sketch) fails Overflow {}
  expect sketch.merge(KeyedSketch<Text>.new(Scale.squares())) fails DifferentScales {}
}

fn expect_bounds(sketch: KeyedSketch<Int>, rule: Rule, stream: [Increment]) {
  totals = totals_of(stream)
  expect sketch.level() <= rule.level(totals.values())
  expect rule.is_safe_date(stream, sketch.level(), sketch.reached_at())
}

test "a keyed sketch never overstates, and is exact while every key fits" (
  rule: Rule,
  capacity: Capacity,
  stream: List<Increment>,
) {
  var sketch = KeyedSketch<Int>.new(rule.scale(), capacity)
  for at, increment in stream {
    before = sketch.level()
    sketch.add(increment.key, increment.amount, day(increment.day))
    expect sketch.level() >= before
    expect_bounds(sketch, rule, stream[..=at])

    totals = totals_of(stream[..=at]).values()
    if totals.size <= capacity {
      expect sketch.level() == rule.level(totals) and sketch.next() == rule.goal(totals)
    }
  }

  goal = sketch.next() else return
  for n in 0..goal.missing { sketch.add(100 + n, max(goal.threshold, 0), day(0)) }
  expect sketch.level() == goal.level
}

test "merged keyed sketches never overstate, and are exact while every key fits" (
  rule: Rule,
  capacity: Capacity,
  parts: List<List<Increment>>,
) {
  var whole = KeyedSketch<Int>.new(rule.scale(), capacity), stream = List<Increment>()
  for at, part in parts {
    var sketch = keyed_sketch_of(entries_of(part), rule.scale(), capacity)
    if at % 2 == 0 { swap(edit whole, edit sketch) }
    whole.merge(sketch)
    stream.extend(part)
    expect_bounds(whole, rule, stream)

    totals = totals_of(stream).values()
    if totals.size <= capacity { expect whole.level() == rule.level(totals) }
  }
}

test "a merge into a sketch with room is exact, however small the other's capacity" (
  rule: Rule,
  capacity: Capacity,
  ours: List<Increment>,
  stream: List<Increment>,
) {
  theirs = stream.filter(increment => increment.key < capacity)
  var roomy = keyed_sketch_of(entries_of(ours), rule.scale(), 8)
  roomy.merge(keyed_sketch_of(entries_of(theirs), rule.scale(), capacity))

  totals = totals_of(ours + theirs)
  expect totals.all((key, total) => roomy.total(key) == total)
  expect roomy.level() == rule.level(totals.values()) and roomy.next() == rule.goal(totals.values())
}

test "a wide keyed sketch never overstates, and is exact while every key fits" (
  rule: Rule,
  seed: u16,
) {
  set_time_limit(120s)
  capacity = each(5, 40, 300)
  var sketch = KeyedSketch<Int>.new(rule.scale(), capacity), accepted = List<Event>()
  var exact = Tallies<Int>.new(rule.scale())
  for events in draw_events(seed).chunks(50) {
    // What an exact tally accepts, a sketch does too. Half of it comes by way of a merge.
    var part = KeyedSketch<Int>.new(rule.scale(), 300)
    for at, event in feed(edit exact, events) {
      edit target = if at % 2 == 0 { sketch } else { part }
      target.add(event.key, event.amount, day(event.day))
      accepted.push(event)
    }

    sketch.merge(part)
    totals = all_totals(accepted).values()
    expect sketch.level() <= rule.level(totals)
    expect_safe_date(rule, accepted, sketch.level(), sketch.reached_at())
    if totals.size <= capacity {
      expect sketch.level() == rule.level(totals) and sketch.next() == rule.goal(totals)
    }
  }
}
