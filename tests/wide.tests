// Keyed streams that are too wide for the generated ones of the other files: hundreds of keys,
// amounts of every size, levels in the dozens, and calls that are refused along the way.

import eddington { Goal, KeyedSketch, NegativeIncrement, Overflow, Tallies, TopUp }
import random
import ./model { Rule, day }

data Event { key: Int, amount: Int, day: Int }

fn draw_events(seed: u16) -> List<Event> {
  var rng = random.new(seed)
  keys = 10 + rng.below(290)
  bits = 1 + rng.below(12)
  List.filled_by(400, at => {
    amount = match rng.below(40) {
      0 => -1 - rng.below(9)
      1 => rng.below(1 << rng.below(63))
      2 => Int.max_value() - rng.below(9)
      else => rng.below(1 << rng.between(0, bits))
    }

    // Low keys are the busiest, and the days are only roughly in order.
    Event { key: rng.below(1 + rng.below(keys)), amount, day: at + rng.below(30) }
  })
}

fn totals_by(events: [Event], date: Moment) -> Map<Int, Int> {
  var totals = Map<Int, Int>()
  for event in events {
    if day(event.day) <= date { totals.get_or_insert(event.key, 0) += event.amount }
  }

  totals
}

fn all_totals(events: [Event]) -> Map<Int, Int> { totals_by(events, day(1000)) }

fn expect_safe_date(rule: Rule, events: [Event], level: Int, reached_at: Moment?) {
  expect (reached_at is none) == (level == 0)
  date = reached_at else return
  expect rule.level(totals_by(events, date).values()) >= level
  expect events.any(event => day(event.day) == date)
}

// Sorts every key that's short of the goal. The sort is stable, so the oldest of a tie comes first.
fn plain_top_ups(totals: Map<Int, Int>, goal: Goal) -> List<TopUp<Int>> {
  short = totals.filter_map((key, total) => if total < goal.threshold {
    TopUp<Int> { key, amount: goal.threshold - total }
  } else {
    none
  })

  copy short.sorted_by(top_up => top_up.amount).first_items(goal.missing)
}

fn expect_model(tallies: Tallies<Int>, rule: Rule, events: [Event]) {
  totals = all_totals(events)
  expect tallies.totals.entry_list() == totals.entry_list()
  expect tallies.level() == rule.level(totals.values())
  expect tallies.next() == rule.goal(totals.values())
  expect_safe_date(rule, events, tallies.level(), tallies.reached_at())
  if tallies.reached_at() is some(date) {
    expect rule.level(totals_by(events, date - 1us).values()) < tallies.level()
  }

  expect tallies.cheapest_plan()?.goal == tallies.next()
  plan = tallies.cheapest_plan() else return
  expect plan.top_ups == plain_top_ups(totals, plan.goal)
  expect plan.new_keys == plan.goal.missing - plan.top_ups.size
  expect plan.cost
    == plan.top_ups.sum(top_up => top_up.amount) + plan.new_keys * max(plan.goal.threshold, 0)
}

// Adds the events, and returns those that were accepted.
fn feed(edit tallies: Tallies<Int>, events: [Event]) -> List<Event> {
  var accepted = List<Event>()
  for event in events {
    Event { key, amount, day: number } = event
    if amount < 0 {
      expect tallies.add(key, amount, day(number)) fails NegativeIncrement { .. }
    } else if amount > Int.max_value() - tallies.total(key) {
      expect tallies.add(key, amount, day(number)) fails Overflow {}
    } else {
      tallies.add(key, amount, day(number))
      accepted.push(event)
    }
  }

  accepted
}

test "wide tallies agree with a full sort, between merges and increments" (rule: Rule, seed: u16) {
  set_time_limit(120s)
  var whole = Tallies<Int>.new(rule.scale()), accepted = List<Event>()
  for events in draw_events(seed).chunks(80) {
    accepted.extend(feed(edit whole, events[..40]))
    expect_model(whole, rule, accepted)

    var part = Tallies<Int>.new(rule.scale())
    merged = feed(edit part, events[40..])
    if part.totals.any((key, total) => total > Int.max_value() - whole.total(key)) {
      expect whole.merge(part) fails Overflow {}
    } else {
      whole.merge(part)
      accepted.extend(merged)
    }

    expect_model(whole, rule, accepted)
  }
}

test "a wide keyed sketch never overstates, and is exact while every key fits" (
  rule: Rule,
  seed: u16,
) {
  set_time_limit(120s)
  capacity = each(5, 40, 300)
  var sketch = KeyedSketch<Int>.new(rule.scale(), capacity), accepted = List<Event>()
  var exact = Tallies<Int>.new(rule.scale())
  for events in draw_events(seed).chunks(50) {
    // What an exact tally accepts, a sketch does too. Half of it comes by way of a merge.
    var part = KeyedSketch<Int>.new(rule.scale(), 300)
    for at, event in feed(edit exact, events) {
      edit target = if at % 2 == 0 { sketch } else { part }
      target.add(event.key, event.amount, day(event.day))
      accepted.push(event)
    }

    sketch.merge(part)
    totals = all_totals(accepted).values()
    expect sketch.level() <= rule.level(totals)
    expect_safe_date(rule, accepted, sketch.level(), sketch.reached_at())
    if totals.size <= capacity {
      expect sketch.level() == rule.level(totals) and sketch.next() == rule.goal(totals)
    }
  }
}
