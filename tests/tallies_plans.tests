// A plan is the cheapest way for an exact tally to reach a level. For plans that have to leave out
// closed keys, see tallies_closings.tests.

import eddington { Goal, Scale, Tallies }
import ./helpers { Level, describe, entries_of, on_day_1, tallies_of }
import ./model { Increment, Rule, day, least_cost, totals_of }

test "the cheapest plan tops up the nearest keys, and the oldest of those that tie" {
  papers = tallies_of(on_day_1([("ants", 0), ("bats", 1), ("cats", 9), ("dogs", 2), ("eels", 1)]))
  plan = papers.cheapest_plan() else panic("the scale has no top")
  expect plan.goal == Goal { level: 3, threshold: 3, missing: 2 }
  expect plan.top_ups.map(top_up => "{top_up.key}+{top_up.amount}") == ["dogs+1", "bats+2"]
  expect plan.new_keys == 0 and plan.cost == 3
}

test "a plan can cost more than an Int holds" {
  var tallies = Tallies<Text>.new(Scale.listed([1, Int.max_value()]))
  tallies.add("only", 1, day(1))
  plan = tallies.cheapest_plan() else panic("there's a second level")
  expect plan.new_keys == 1 and plan.cost == 2 * i128(Int.max_value()) - 1
}

test "a plan reaches the next level, and nothing cheaper does" (
  rule: Rule,
  stream: List<Increment>,
) {
  var tallies = tallies_of(entries_of(stream), rule.scale())
  totals = totals_of(stream).values()
  plan = tallies.cheapest_plan() else {
    expect rule.goal(totals) is none
    return
  }

  expect plan.goal == rule.goal(totals)
  expect plan.cost == least_cost(totals, plan.goal)

  var spent = 0
  for top_up in plan.top_ups {
    tallies.add(top_up.key, top_up.amount, day(0))
    spent += top_up.amount
  }

  for n in 0..plan.new_keys {
    tallies.add(100 + n, max(plan.goal.threshold, 0), day(0))
    spent += tallies.total(100 + n)
  }

  expect tallies.level() == plan.goal.level and spent == plan.cost
}

fn five_keys() -> Tallies<Text> {
  tallies_of(on_day_1([("a", 9), ("c", 4), ("b", 4), ("d", 1), ("e", 0)]))
}

test "a far plan tops up the oldest of a tie first, and a key at 0 before a new one" {
  tallies = five_keys()
  expect tallies.level() == 3
  expect describe(tallies.cheapest_plan_for(6)) == "c+2, b+2, d+5, e+6, 1 new, cost 21"
}

test "the plan for a level that has been reached is empty" {
  level = each(1, 2, 3)
  plan = five_keys().cheapest_plan_for(level) else panic("the level has a goal")
  expect plan.goal == Goal { level, threshold: level, missing: 0 }
  expect plan.top_ups.is_empty() and plan.new_keys == 0 and plan.cost == 0
}

test "a plan for a huge level comes at once" {
  plan = five_keys().cheapest_plan_for(4_000_000_000) else panic("the scale has no top")
  expect plan.top_ups.map(top_up => top_up.key) == ["a", "c", "b", "d", "e"]
  expect plan.new_keys == 3_999_999_995 and plan.cost == 15_999_999_999_999_999_982

  highest = Int.max_value()
  expect five_keys().cheapest_plan_for(highest)?.cost == i128(highest) * highest - 18
}

test "a level with no goal has no plan" {
  tallies = tallies_of(on_day_1([("a", 9)]), Scale.listed([1, 2]))
  expect tallies.cheapest_plan_for(each(Int.min_value(), -1, 0, 3, Int.max_value())) is none
}

test "a plan reaches the level that was named, and nothing cheaper does" (
  rule: Rule,
  stream: List<Increment>,
  level: Level,
) {
  var tallies = tallies_of(entries_of(stream), rule.scale())
  totals = totals_of(stream).values()
  expect tallies.cheapest_plan_for(tallies.level() + 1) == tallies.cheapest_plan()
  expect tallies.cheapest_plan_for(level)?.goal == rule.goal_for(totals, level)
  plan = tallies.cheapest_plan_for(level) else return
  expect plan.cost == least_cost(totals, plan.goal)

  for top_up in plan.top_ups { tallies.add(top_up.key, top_up.amount, day(0)) }
  for n in 0..plan.new_keys { tallies.add(100 + n, max(plan.goal.threshold, 0), day(0)) }
  expect tallies.level() == max(level, rule.level(totals))
  expect plan.cost == tallies.totals.values().sum() - totals.sum()
}
