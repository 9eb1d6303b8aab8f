// A closed key takes no increment that's later than its closing, and no plan tops it up.

import eddington {
  DifferentScales, Goal, NegativeIncrement, Overflow, Scale, Tallies, TooLate, TopUp,
}
import random
import ./helpers { describe, tallies_of }
import ./model { Few, Increment, Rule, day, least_cost, totals_of }

test "a plan leaves out the days that are over" {
  var rides = tallies_of<Text>([
    ("mon", 3, day(1)),
    ("tue", 3, day(2)),
    ("wed", 5, day(3)),
    ("thu", 1, day(4)),
  ])
  expect rides.level() == 3 and rides.reached_at() == day(3)
  expect describe(rides.cheapest_plan()) == "mon+1, tue+1, thu+3, 0 new, cost 5"

  for at, name in ["mon", "tue", "wed"] { rides.close(name, day(at + 1)) }
  expect rides.level() == 3 and rides.reached_at() == day(3)
  expect rides.next() == Goal { level: 4, threshold: 4, missing: 3 }
  expect describe(rides.cheapest_plan()) == "thu+3, 2 new, cost 11"
  expect describe(rides.cheapest_plan_for(5)) == "thu+4, 3 new, cost 19"
}

test "a closed key doesn't take a tie's last place, however far off its closing is" {
  var tallies =
    tallies_of<Text>([("a", 1, day(1)), ("b", 1, day(1)), ("c", 1, day(1)), ("d", 1, day(1))])
  tallies.close("a", day(each(1, 6_000_000)))
  expect describe(tallies.cheapest_plan()) == "b+1, c+1, 0 new, cost 2"
}

test "a closed key takes a late upload, but nothing from after its closing" {
  var tallies = tallies_of<Text>([("a", 2, day(1)), ("b", 1, day(2))])
  tallies.close("b", day(3))
  tallies.add("b", 1, day(3))
  expect tallies.level() == 2 and tallies.reached_at() == day(3)
  expect tallies.add("b", 0, day(4)) fails TooLate {}
  expect tallies.add("b", 0, day(3) + 1us) fails TooLate {}
  expect tallies.add("b", Int.max_value(), day(4)) fails TooLate {}
  expect tallies.add("b", Int.max_value(), day(3)) fails Overflow {}
  expect tallies.add("b", -1, day(4)) fails NegativeIncrement { amount: -1 }
  expect tallies.close("b", day(9)) succeeds
  expect tallies.close("b", day(2)) fails TooLate {}
  expect tallies.total("b") == 2 and tallies.closed_at("b") == day(3)
  expect tallies.closed_at("a") is none
}

// Two tallies that closed the key a at different times.
fn two_sides() -> (Tallies<Text>, Tallies<Text>) {
  var ours = tallies_of<Text>([("a", 2, day(1))])
  var theirs = tallies_of<Text>([("a", 1, day(4)), ("b", 3, day(6))])
  ours.close("a", day(5))
  theirs.close("a", day(8))
  (ours, theirs)
}

test "a merge closes a key at the earlier time" {
  var (ours, theirs) = two_sides()
  if each(false, true) { swap(edit ours, edit theirs) }
  ours.merge(theirs)
  expect ours.level() == 2 and ours.reached_at() == day(6)
  expect ours.total("a") == 3 and ours.closed_at("a") == day(5)
  expect describe(ours.cheapest_plan_for(4)) == "b+1, 3 new, cost 13"
}

test "a merge is refused if one side has an increment after the other's closing" {
  var (ours, theirs) = two_sides()
  theirs.add("a", 0, day(7))
  expect ours.merge(theirs) fails TooLate {}
  expect theirs.merge(ours) fails TooLate {}
  expect ours.late_key(theirs) == "a" and theirs.late_key(ours) == "a"
  expect ours.totals == Map.of_pairs([("a", 2)]) and ours.closed_at("a") == day(5)
  expect ours.level() == 1 and ours.reached_at() == day(1)
  expect theirs.totals == Map.of_pairs([("a", 1), ("b", 3)]) and theirs.closed_at("a") == day(8)
  expect theirs.level() == 1 and theirs.reached_at() == day(4)
}

test "a refused merge's key at fault can be found from either side" {
  var closed = Tallies<Text>.new(), late = tallies_of<Text>([("b", 1, day(6)), ("a", 0, day(7))])
  closed.close("a", day(5))
  expect closed.merge(late) fails TooLate {}
  expect late.merge(closed) fails TooLate {}
  expect closed.totals.is_empty() and closed.level() == 0 and closed.closed_at("a") == day(5)
  expect late.totals == Map.of_pairs([("b", 1), ("a", 0)]) and late.closed_at("a") is none
  expect late.level() == 1 and late.reached_at() == day(6)
  expect closed.late_key(late) == "a" and late.late_key(closed) == "a"
  expect late.late_key(late) is none
}

test "a merge is too late after different scales, and before an overflow" {
  scale = each(Scale.standard(), Scale.squares())
  var ours = tallies_of<Text>([("full", Int.max_value(), day(1))])
  var theirs = tallies_of<Text>([("full", 1, day(1)), ("late", 0, day(7))], scale)
  ours.close("late", day(5))
  if each(false, true) { swap(edit ours, edit theirs) }
  if scale == Scale.standard() {
    expect ours.merge(theirs) fails TooLate {}
    expect ours.late_key(theirs) == "late"
  } else {
    expect ours.merge(theirs) fails DifferentScales {}
  }
}

test "a call that overflows leaves no closing, and no time that would stop one" {
  var ours = tallies_of<Text>([("full", Int.max_value(), day(1))])
  var theirs = tallies_of<Text>([("full", 1, day(9))])
  theirs.close("other", day(9))
  expect ours.add("full", 1, day(9)) fails Overflow {}
  expect ours.merge(theirs) fails Overflow {}
  expect ours.closed_at("other") is none
  expect ours.close("full", day(1)) succeeds
}

test "closing a key doesn't make it exist" {
  var tallies = tallies_of<Text>([("a", 0, day(1))], Scale.listed([0, 0]))
  tallies.close("z", day(5))
  expect tallies.level() == 1 and not tallies.totals.has("z")
  expect describe(tallies.cheapest_plan_for(2)) == "1 new, cost 0"
  expect tallies.add("z", 0, day(6)) fails TooLate {}
  tallies.add("z", 0, day(4))
  expect tallies.level() == 2 and tallies.reached_at() == day(4)
}

test "a tally that merges in its own copy doubles its totals, and keeps its closing" {
  var tallies = tallies_of<Text>([("a", 2, day(1)), ("b", 1, day(2))])
  tallies.close("a", day(3))
  expect tallies.level() == 1 and tallies.reached_at() == day(1)

  tallies.merge(tallies)
  expect tallies.total("a") == 4 and tallies.total("b") == 2
  expect tallies.level() == 2 and tallies.reached_at() == day(2)
  expect tallies.closed_at("a") == day(3)
  expect describe(tallies.cheapest_plan_for(3)) == "b+1, 1 new, cost 4"
}

test "a key that's closed twice takes increments up to the earlier closing" {
  var tallies = tallies_of<Text>([("a", 1, day(2))])
  tallies.close("a", day(9))
  tallies.close("a", day(4))
  expect tallies.closed_at("a") == day(4)
  expect tallies.add("a", 1, day(5)) fails TooLate {}
  tallies.add("a", 1, day(4))
  expect tallies.total("a") == 2
}

data Closing { key: Few, day: u8 }

// Two tallies take adds, closings and merges in any order. A call acts on one of them, until
// `switch` changes which.
type Call = add(Increment) | close(Closing) | merge | switch

// The model of a tally, which lists every increment and closing that it has accepted.
data History { increments: List<Increment> = [], closings: List<Closing> = [] }

fn History.after(self, call: Call, other: History) -> History {
  match call {
    :add(increment) => History { ..self, increments: @increments + [increment] }
    :close(closing) => History { ..self, closings: @closings + [closing] }
    :merge => History {
      increments: @increments + other.increments,
      closings: @closings + other.closings,
    }
    :switch => self
  }
}

fn History.closed_at(self, key: Int) -> Moment? {
  @closings.filter(closing => closing.key == key).map(closing => day(closing.day)).min()
}

// The keys that have an increment later than their closing.
fn History.late_keys(self) -> List<Int> {
  @increments
    .filter(increment => @closed_at(increment.key) is some(at) and day(increment.day) > at)
    .map(increment => Int(increment.key))
}

fn expect_plan(tallies: Tallies<Int>, history: History, goal: Goal) {
  plan = tallies.cheapest_plan_for(goal.level) else panic("a level with a goal has a plan")
  expect plan.goal == goal

  // A closed key is only of use if it has reached the threshold.
  usable = totals_of(history.increments)
    .filter((key, total) => total >= goal.threshold or history.closed_at(key) is none)
  expect plan.cost == least_cost(usable.values(), goal)

  // The sort is stable, so the oldest of a tie comes first.
  short = usable
    .filter((_, total) => total < goal.threshold)
    .map((key, total) => TopUp<Int> { key, amount: goal.threshold - total })
    .sorted_by(top_up => top_up.amount)
  expect plan.top_ups == short.first_items(goal.missing)

  // It can be carried out after every closing.
  var done = copy tallies
  for top_up in plan.top_ups { done.add(top_up.key, top_up.amount, day(1000)) }
  for n in 0..plan.new_keys { done.add(100 + n, max(goal.threshold, 0), day(1000)) }
  expect done.level() == max(goal.level, tallies.level())
}

fn expect_model(tallies: Tallies<Int>, rule: Rule, history: History, level: Int) {
  for key in 0..=7 { expect tallies.closed_at(key) == history.closed_at(key) }

  // The model works these out without the closings.
  totals = totals_of(history.increments)
  expect tallies.totals.entry_list() == totals.entry_list()
  expect tallies.level() == rule.level(totals.values())
  expect tallies.next() == rule.goal(totals.values())
  expect tallies.goal_for(level) == rule.goal_for(totals.values(), level)
  expect tallies.reached_at() == rule.totals_reached_at(history.increments, tallies.level())

  expect tallies.cheapest_plan() == tallies.cheapest_plan_for(tallies.level() + 1)
  if tallies.goal_for(level) is some(goal) { expect_plan(tallies, history, goal) }
}

// Returns the key at fault if the call is refused.
fn make_call(edit tallies: Tallies<Int>, call: Call, other: Tallies<Int>) -> Int? {
  {
    match call {
      :add(increment) => tallies.add(increment.key, increment.amount, day(increment.day))
      :close(closing) => tallies.close(closing.key, day(closing.day))
      :merge => tallies.merge(other)
      :switch => {}
    }
  } catch TooLate(_) {
    return match call {
      :add(increment) => increment.key
      :close(closing) => closing.key
      else => tallies.late_key(other) else panic("a merge that's too late has a key at fault")
    }
  }

  none
}

fn follow_model(rule: Rule, calls: [Call]) {
  var ours = Tallies<Int>.new(rule.scale()), theirs = Tallies<Int>.new(rule.scale())
  var our_history = History {}, their_history = History {}
  for at, call in calls {
    if call is :switch {
      swap(edit ours, edit theirs)
      swap(edit our_history, edit their_history)
    }

    after = our_history.after(call, their_history)
    if make_call(edit ours, call, theirs) is some(key) {
      expect after.late_keys().has(key)
    } else {
      expect after.late_keys().is_empty()
      our_history = after
    }

    expect_model(ours, rule, our_history, ours.level() + at % 4)
  }
}

// Each merge back and forth multiplies the history, so long runs are cut into short ones.
test "adds, closings and merges agree with the model" (rule: Rule, calls: List<Call>) {
  set_time_limit(120s)
  for run in calls.chunks(20) { follow_model(rule, run) }
}

// Generated calls are mostly not adds, and their days seldom tie.
test "so do many adds and few closings, on days that often tie" (rule: Rule, seed: u16) {
  set_time_limit(120s)
  var rng = random.new(seed)
  calls = List.filled_by(40, _ => {
    key = Few(rng.below(8))
    match rng.below(12) {
      0 => Call.merge
      1 | 2 => Call.switch
      3 | 4 => Call.close(Closing { key, day: u8(2 + rng.below(4)) })
      else => Call.add(Increment { key, amount: Few(rng.below(4)), day: u8(rng.below(6)) })
    }
  })

  follow_model(rule, calls)
}
