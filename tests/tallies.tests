// The totals, level and goals of an exact tally, after adds and merges.

import eddington { DifferentScales, Goal, NegativeIncrement, Overflow, Scale, Tallies, TopUp }
import ./helpers { Level, entries_of, on_day_1, tallies_of }
import ./model { Increment, Rule, day, totals_of }
import ./wide_streams { Event, all_totals, draw_events, expect_safe_date, feed, totals_by }

test "citations raise a scholar's level" {
  var papers = tallies_of(on_day_1([("moths", 1), ("owls", 5), ("bats", 0)]))
  expect papers.level() == 1 and papers.next() == Goal { level: 2, threshold: 2, missing: 1 }
  papers.add("moths", 1, day(4))
  expect papers.level() == 2 and papers.totals.get("moths") == 2
  papers.add("owls", 1, day(9))
  expect papers.reached_at() == day(4)
}

test "a refused increment changes nothing" {
  var tallies = Tallies<Text>.new()
  tallies.add("full", Int.max_value(), day(1))
  expect tallies.add("full", 1, day(1)) fails Overflow {}
  expect tallies.add("new", -1, day(1)) fails NegativeIncrement { amount: -1 }
  expect tallies.totals == Map.of_pairs([("full", Int.max_value())]) and tallies.level() == 1
}

test "a key counts toward a threshold of 0 once it has been added, and only once" {
  var tallies = Tallies<Text>.new(Scale.listed([0, 0]))
  for _ in 0..3 { tallies.add("only", 0, day(1)) }
  expect tallies.level() == 1
}

fn expect_model(tallies: Tallies<Int>, rule: Rule, stream: [Increment]) {
  totals = totals_of(stream)
  expect tallies.totals == totals
  expect tallies.level() == rule.level(totals.values())
  expect tallies.next() == rule.goal(totals.values())
  expect tallies.reached_at() == rule.totals_reached_at(stream, tallies.level())
}

test "tallies agree with a full sort" (rule: Rule, stream: List<Increment>) {
  var tallies = Tallies<Int>.new(rule.scale())
  for at, increment in stream {
    tallies.add(increment.key, increment.amount, day(increment.day))
    expect_model(tallies, rule, stream[..=at])
  }
}

test "a merge adds up the totals of a key that both sides have" {
  var journal = Tallies<Text>.new(), preprints = Tallies<Text>.new()
  for title in ["moths", "owls"] {
    journal.add(title, 1, day(3))
    preprints.add(title, 1, day(5))
  }

  journal.merge(preprints)
  expect journal.level() == 2 and journal.reached_at() == day(5)
  expect journal.total("owls") == 2 and journal.total("bats") == 0
}

test "a refused merge changes nothing" {
  var tallies = Tallies<Text>.new(), other = Tallies<Text>.new()
  tallies.add("full", Int.max_value(), day(1))
  for key in ["first", "full"] { other.add(key, 5, day(2)) }
  expect tallies.merge(other) fails Overflow {}
  expect tallies.merge(Tallies<Text>.new(Scale.squares())) fails DifferentScales {}
  expect tallies.totals.size == 1 and tallies.level() == 1 and tallies.reached_at() == day(1)
}

test "merged tallies agree with a sort of all their totals" (
  rule: Rule,
  parts: List<List<Increment>>,
) {
  var whole = Tallies<Int>.new(rule.scale()), stream = List<Increment>()
  for at, part in parts {
    var tallies = tallies_of(entries_of(part), rule.scale())
    if at % 2 == 0 { swap(edit whole, edit tallies) }
    whole.merge(tallies)
    stream.extend(part)
    expect_model(whole, rule, stream)
  }
}

test "any goal of a tally agrees with a full sort" (
  rule: Rule,
  stream: List<Increment>,
  level: Level,
) {
  tallies = tallies_of(entries_of(stream), rule.scale())
  expect tallies.goal_for(level) == rule.goal_for(totals_of(stream).values(), level)
  expect tallies.goal_for(tallies.level() + 1) == tallies.next()
}

fn levels_of_two_tallies() -> (Int, Int) {
  var numbered = Tallies<Int>.new(), named = Tallies<Text>.new()
  numbered.add(1, 12, day(1))
  named.add("Owls", 5, day(1))
  numbered.close(1, day(1))
  named.close("Owls", day(1))
  numbered.merge(Tallies<Int>.new())
  named.merge(Tallies<Text>.new())
  (numbered.level(), named.level())
}

test "a function that catches nothing can add, close and merge with two types of key" {
  expect levels_of_two_tallies() == (1, 1)
}

// Sorts every key that's short of the goal. The sort is stable, so the oldest of a tie comes first.
fn plain_top_ups(totals: Map<Int, Int>, goal: Goal) -> List<TopUp<Int>> {
  short = totals.filter_map((key, total) => if total < goal.threshold {
    TopUp<Int> { key, amount: goal.threshold - total }
  } else {
    none
  })

  copy short.sorted_by(top_up => top_up.amount).first_items(goal.missing)
}

fn expect_wide_model(tallies: Tallies<Int>, rule: Rule, events: [Event]) {
  totals = all_totals(events)
  expect tallies.totals.entry_list() == totals.entry_list()
  expect tallies.level() == rule.level(totals.values())
  expect tallies.next() == rule.goal(totals.values())
  expect_safe_date(rule, events, tallies.level(), tallies.reached_at())
  if tallies.reached_at() is some(date) {
    expect rule.level(totals_by(events, date - 1us).values()) < tallies.level()
  }

  expect tallies.cheapest_plan()?.goal == tallies.next()
  plan = tallies.cheapest_plan() else return
  expect plan.top_ups == plain_top_ups(totals, plan.goal)
  expect plan.new_keys == plan.goal.missing - plan.top_ups.size
  expect plan.cost
    == plan.top_ups.sum(top_up => top_up.amount) + plan.new_keys * max(plan.goal.threshold, 0)
}

test "wide tallies agree with a full sort, between merges and increments" (rule: Rule, seed: u16) {
  set_time_limit(120s)
  var whole = Tallies<Int>.new(rule.scale()), accepted = List<Event>()
  for events in draw_events(seed).chunks(80) {
    accepted.extend(feed(edit whole, events[..40]))
    expect_wide_model(whole, rule, accepted)

    var part = Tallies<Int>.new(rule.scale())
    merged = feed(edit part, events[40..])
    if part.totals.any((key, total) => total > Int.max_value() - whole.total(key)) {
      expect whole.merge(part) fails Overflow {}
    } else {
      whole.merge(part)
      accepted.extend(merged)
    }

    expect_wide_model(whole, rule, accepted)
  }
}
