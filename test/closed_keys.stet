// Closes a million keys, then plans and merges, and prints the times. A tally that searched its
// history on every closing, or its own keys on every merge, would take hours.

import eddington { Goal, Scores, Tallies, TopUp }
import ./timing { Problem, check_time, report }

const count = 1_000_000

// Each key is given its amount at its own second, and all but the last ten are closed then.
fn add_key(edit tallies: Tallies<Int>, key: Int) {
  tallies.add(key, key % 1000, Moment.from_seconds(key))
  if key < count - 10 { tallies.close(key, Moment.from_seconds(key)) }
}

fn has_right_answers(tallies: Tallies<Int>) -> Bool {
  plan = tallies.cheapest_plan_for(1000) else return false
  tallies.level() == 999
    and tallies.reached_at() == Moment.from_seconds(998_999)
    and plan.top_ups == List.filled_by(10, at => TopUp<Int> { key: count - 1 - at, amount: at + 1 })
    and plan.new_keys == 990
    and plan.cost == 990_055
}

fn ask_every_time() {
  start = Clock.monotonic()
  var tallies = Tallies<Int>.new()
  for key in 0..count {
    add_key(edit tallies, key)
    if (tallies.reached_at() is none) != (key == 0) { fail Problem.wrong_answer }
    if key % 1000 == 0 { check_time(start) }
  }

  report("closed one by one, dated after each", start, has_right_answers(tallies))
}

fn merge_in_parts() {
  start = Clock.monotonic()
  var whole = Tallies<Int>.new()
  for first in 0..count by 10 {
    var part = Tallies<Int>.new()
    for key in first..first + 10 { add_key(edit part, key) }
    whole.merge(part)
    check_time(start)
  }

  report("merged ten at a time", start, has_right_answers(whole))
}

// Half of the keys are closed, and the plan tops up all the others.
fn ask_for_the_highest_level() {
  var tallies = Tallies<Int>.new(), scores = Scores.new()
  for key in 0..count {
    tallies.add(key, key, Moment.epoch())
    scores.add(key, Moment.epoch())
    if key % 2 == 0 { tallies.close(key, Moment.epoch()) }
  }

  start = Clock.monotonic()
  level = Int.max_value()
  goal = Goal { level, threshold: level, missing: level }
  plan = tallies.cheapest_plan_for(level) else fail Problem.wrong_answer
  is_right = scores.goal_for(level) == goal
    and plan.goal == goal
    and plan.top_ups.size == count / 2
    and plan.cost == i128(level) * level - (count / 2) * (count / 2)
  report("a goal and a plan for the highest level", start, is_right)
}

fn main() {
  ask_every_time()
  merge_in_parts()
  ask_for_the_highest_level()
}
