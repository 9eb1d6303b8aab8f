// Keyed streams that are wider than the generated ones: hundreds of keys, amounts of every size,
// levels in the dozens, and calls that are refused along the way. Both keyed trackers' tests draw
// them.

import eddington { NegativeIncrement, Overflow, Tallies }
import random
import ./model { Rule, day }

pub data Event { key: Int, amount: Int, day: Int }

pub fn draw_events(seed: u16) -> List<Event> {
  var rng = random.new(seed)
  keys = 10 + rng.below(290)
  bits = 1 + rng.below(12)
  List.filled_by(400, at => {
    amount = match rng.below(40) {
      0 => -1 - rng.below(9)
      1 => rng.below(1 << rng.below(63))
      2 => Int.max_value() - rng.below(9)
      else => rng.below(1 << rng.between(0, bits))
    }

    // Low keys are the busiest, and the days are only roughly in order.
    Event { key: rng.below(1 + rng.below(keys)), amount, day: at + rng.below(30) }
  })
}

pub fn totals_by(events: [Event], date: Moment) -> Map<Int, Int> {
  var totals = Map<Int, Int>()
  for event in events {
    if day(event.day) <= date { totals.get_or_insert(event.key, 0) += event.amount }
  }

  totals
}

pub fn all_totals(events: [Event]) -> Map<Int, Int> { totals_by(events, day(1000)) }

pub fn expect_safe_date(rule: Rule, events: [Event], level: Int, reached_at: Moment?) {
  expect (reached_at is none) == (level == 0)
  date = reached_at else return
  expect rule.level(totals_by(events, date).values()) >= level
  expect events.any(event => day(event.day) == date)
}

// Adds the events, and returns those that were accepted.
pub fn feed(edit tallies: Tallies<Int>, events: [Event]) -> List<Event> {
  var accepted = List<Event>()
  for event in events {
    Event { key, amount, day: number } = event
    if amount < 0 {
      expect tallies.add(key, amount, day(number)) fails NegativeIncrement { .. }
    } else if amount > Int.max_value() - tallies.total(key) {
      expect tallies.add(key, amount, day(number)) fails Overflow {}
    } else {
      tallies.add(key, amount, day(number))
      accepted.push(event)
    }
  }

  accepted
}
