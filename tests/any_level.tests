// The exact trackers say what any level takes, and not just the next one.

import eddington { Goal, Scale, Scores, Tallies }
import ./helpers { Level, Small, describe, entries_of, on_day_1, scores_of, tallies_of, undated }
import ./model { Increment, Rule, day, least_cost, totals_of }

test "finished scores say what any level lacks" {
  rides = scores_of(undated([3, 0, 6, 1, 5]))
  expect rides.level() == 3
  expect rides.goal_for(4) == Goal { level: 4, threshold: 4, missing: 2 }
  expect rides.goal_for(5) == Goal { level: 5, threshold: 5, missing: 3 }
  expect rides.goal_for(7) == Goal { level: 7, threshold: 7, missing: 7 }
  expect rides.goal_for(2) == Goal { level: 2, threshold: 2, missing: 0 }
  expect rides.goal_for(each(0, -1, Int.min_value())) is none
}

test "a level past the top of a list has no goal" {
  rides = scores_of(undated([3, 0, 6, 1, 5]), Scale.listed([5, 10, 10, 42]))
  expect rides.goal_for(4) == Goal { level: 4, threshold: 42, missing: 4 }
  expect rides.goal_for(5) is none
}

test "an endless scale's last goal has the last threshold that fits an Int" {
  (scale, level, threshold) = each(
    (Scale.squares(), 3_037_000_499, 9_223_372_030_926_249_001),
    (Scale.linear(2, 2), Int.max_value() / 2, Int.max_value() - 1),
  )
  scores = scores_of(undated([Int.max_value()]), scale)
  tallies = tallies_of(on_day_1([("a", Int.max_value())]), scale)
  expect scores.goal_for(level) == Goal { level, threshold, missing: level - 1 }
  expect tallies.goal_for(level) == Goal { level, threshold, missing: level - 1 }
  expect scores.goal_for(level + 1) is none and tallies.goal_for(level + 1) is none
}

test "a merge keeps the scores that count toward a far level" {
  var ours = scores_of(undated([1, 1, 100])), theirs = scores_of(undated([2, 2, 2, 50]))
  if each(false, true) { swap(edit ours, edit theirs) }
  ours.merge(theirs)
  expect ours.level() == 2
  expect ours.goal_for(50) == Goal { level: 50, threshold: 50, missing: 48 }
  expect ours.goal_for(51) == Goal { level: 51, threshold: 51, missing: 50 }
  expect ours.goal_for(101) == Goal { level: 101, threshold: 101, missing: 101 }
}

test "any goal of finished scores agrees with a full sort" (
  rule: Rule,
  ours: List<Small>,
  theirs: List<Small>,
  level: Level,
) {
  all = (ours + theirs).map(score => Int(score))
  var scores = scores_of(undated(all[..ours.size]), rule.scale())
  expect scores.goal_for(level) == rule.goal_for(all[..ours.size], level)
  scores.merge(scores_of(undated(all[ours.size..]), rule.scale()))
  expect scores.goal_for(level) == rule.goal_for(all, level)
  expect scores.goal_for(scores.level() + 1) == scores.next()
}

test "any goal of a tally agrees with a full sort" (
  rule: Rule,
  stream: List<Increment>,
  level: Level,
) {
  tallies = tallies_of(entries_of(stream), rule.scale())
  expect tallies.goal_for(level) == rule.goal_for(totals_of(stream).values(), level)
  expect tallies.goal_for(tallies.level() + 1) == tallies.next()
}

fn five_keys() -> Tallies<Text> {
  tallies_of(on_day_1([("a", 9), ("c", 4), ("b", 4), ("d", 1), ("e", 0)]))
}

test "a far plan tops up the oldest of a tie first, and a key at 0 before a new one" {
  tallies = five_keys()
  expect tallies.level() == 3
  expect describe(tallies.cheapest_plan_for(6)) == "c+2, b+2, d+5, e+6, 1 new, cost 21"
}

test "the plan for a level that has been reached is empty" {
  level = each(1, 2, 3)
  plan = five_keys().cheapest_plan_for(level) else panic("the level has a goal")
  expect plan.goal == Goal { level, threshold: level, missing: 0 }
  expect plan.top_ups.is_empty() and plan.new_keys == 0 and plan.cost == 0
}

test "a plan for a huge level comes at once" {
  plan = five_keys().cheapest_plan_for(4_000_000_000) else panic("the scale has no top")
  expect plan.top_ups.map(top_up => top_up.key) == ["a", "c", "b", "d", "e"]
  expect plan.new_keys == 3_999_999_995 and plan.cost == 15_999_999_999_999_999_982

  highest = Int.max_value()
  expect five_keys().cheapest_plan_for(highest)?.cost == i128(highest) * highest - 18
}

test "a level with no goal has no plan" {
  tallies = tallies_of(on_day_1([("a", 9)]), Scale.listed([1, 2]))
  expect tallies.cheapest_plan_for(each(Int.min_value(), -1, 0, 3, Int.max_value())) is none
}

test "a plan reaches the level that was named, and nothing cheaper does" (
  rule: Rule,
  stream: List<Increment>,
  level: Level,
) {
  var tallies = tallies_of(entries_of(stream), rule.scale())
  totals = totals_of(stream).values()
  expect tallies.cheapest_plan_for(tallies.level() + 1) == tallies.cheapest_plan()
  expect tallies.cheapest_plan_for(level)?.goal == rule.goal_for(totals, level)
  plan = tallies.cheapest_plan_for(level) else return
  expect plan.cost == least_cost(totals, plan.goal)

  for top_up in plan.top_ups { tallies.add(top_up.key, top_up.amount, day(0)) }
  for n in 0..plan.new_keys { tallies.add(100 + n, max(plan.goal.threshold, 0), day(0)) }
  expect tallies.level() == max(level, rule.level(totals))
  expect plan.cost == tallies.totals.values().sum() - totals.sum()
}
