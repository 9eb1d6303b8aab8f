// Two tallies take adds, closings and merges in any order, beside a model that lists them all.

import eddington { Goal, Tallies, TooLate, TopUp }
import random
import ./model { Few, Increment, Rule, day, least_cost, totals_of }

data Closing { key: Few, day: u8 }

// A step acts on one of the two tallies, until `switch` changes which.
type Step = add(Increment) | close(Closing) | merge | switch

data History { increments: List<Increment> = [], closings: List<Closing> = [] }

fn History.after(self, step: Step, other: History) -> History {
  match step {
    :add(increment) => History { ..self, increments: @increments + [increment] }
    :close(closing) => History { ..self, closings: @closings + [closing] }
    :merge => History {
      increments: @increments + other.increments,
      closings: @closings + other.closings,
    }
    :switch => self
  }
}

fn History.closed_at(self, key: Int) -> Moment? {
  @closings.filter(closing => closing.key == key).map(closing => day(closing.day)).min()
}

// The keys that have an increment later than their closing.
fn History.late_keys(self) -> List<Int> {
  @increments
    .filter(increment => @closed_at(increment.key) is some(at) and day(increment.day) > at)
    .map(increment => Int(increment.key))
}

fn expect_plan(tallies: Tallies<Int>, history: History, goal: Goal) {
  plan = tallies.cheapest_plan_for(goal.level) else panic("a level with a goal has a plan")
  expect plan.goal == goal

  // A closed key is only of use if it has reached the threshold.
  usable = totals_of(history.increments)
    .filter((key, total) => total >= goal.threshold or history.closed_at(key) is none)
  expect plan.cost == least_cost(usable.values(), goal)

  // The sort is stable, so the oldest of a tie comes first.
  short = usable
    .filter((_, total) => total < goal.threshold)
    .map((key, total) => TopUp<Int> { key, amount: goal.threshold - total })
    .sorted_by(top_up => top_up.amount)
  expect plan.top_ups == short.first_items(goal.missing)

  // It can be carried out after every closing.
  var done = copy tallies
  for top_up in plan.top_ups { done.add(top_up.key, top_up.amount, day(1000)) }
  for n in 0..plan.new_keys { done.add(100 + n, max(goal.threshold, 0), day(1000)) }
  expect done.level() == max(goal.level, tallies.level())
}

fn expect_model(tallies: Tallies<Int>, rule: Rule, history: History, level: Int) {
  for key in 0..=7 { expect tallies.closed_at(key) == history.closed_at(key) }

  // The model works these out without the closings.
  totals = totals_of(history.increments)
  expect tallies.totals.entry_list() == totals.entry_list()
  expect tallies.level() == rule.level(totals.values())
  expect tallies.next() == rule.goal(totals.values())
  expect tallies.goal_for(level) == rule.goal_for(totals.values(), level)
  expect tallies.reached_at() == rule.totals_reached_at(history.increments, tallies.level())

  expect tallies.cheapest_plan() == tallies.cheapest_plan_for(tallies.level() + 1)
  if tallies.goal_for(level) is some(goal) { expect_plan(tallies, history, goal) }
}

// Returns the key at fault if the step is refused.
fn take_step(edit tallies: Tallies<Int>, step: Step, other: Tallies<Int>) -> Int? {
  {
    match step {
      :add(increment) => tallies.add(increment.key, increment.amount, day(increment.day))
      :close(closing) => tallies.close(closing.key, day(closing.day))
      :merge => tallies.merge(other)
      :switch => {}
    }
  } catch TooLate(_) {
    return match step {
      :add(increment) => increment.key
      :close(closing) => closing.key
      else => tallies.late_key(other) else panic("a merge that's too late has a key at fault")
    }
  }

  none
}

fn follow_model(rule: Rule, steps: [Step]) {
  var ours = Tallies<Int>.new(rule.scale()), theirs = Tallies<Int>.new(rule.scale())
  var our_history = History {}, their_history = History {}
  for at, step in steps {
    if step is :switch {
      swap(edit ours, edit theirs)
      swap(edit our_history, edit their_history)
    }

    after = our_history.after(step, their_history)
    if take_step(edit ours, step, theirs) is some(key) {
      expect after.late_keys().has(key)
    } else {
      expect after.late_keys().is_empty()
      our_history = after
    }

    expect_model(ours, rule, our_history, ours.level() + at % 4)
  }
}

// Each merge back and forth multiplies the history, so long runs are cut into short ones.
test "adds, closings and merges agree with the model" (rule: Rule, steps: List<Step>) {
  set_time_limit(120s)
  for run in steps.chunks(20) { follow_model(rule, run) }
}

// Generated steps are mostly not adds, and their days seldom tie.
test "so do many adds and few closings, on days that often tie" (rule: Rule, seed: u16) {
  set_time_limit(120s)
  var rng = random.new(seed)
  steps = List.filled_by(40, _ => {
    key = Few(rng.below(8))
    match rng.below(12) {
      0 => Step.merge
      1 | 2 => Step.switch
      3 | 4 => Step.close(Closing { key, day: u8(2 + rng.below(4)) })
      else => Step.add(Increment { key, amount: Few(rng.below(4)), day: u8(rng.below(6)) })
    }
  })

  follow_model(rule, steps)
}
