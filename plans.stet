// The cheapest way for keyed totals to reach a level.

part proofs/plans

import ./levels { Goal, covers }
import ./select { count_from, nth_lowest }

pub data TopUp<K: Owned> { key: K, amount: Int }

pub data Plan<K: Owned> {
  goal: Goal,
  // What to add to keys that exist, smallest amount first. Of keys that tie, the oldest is chosen.
  top_ups: List<TopUp<K>>,
  // How many new keys have to reach the goal's threshold too, when there are too few to top up.
  new_keys: Int,
  // The sum of all that has to be added. It's an i128 since it can outgrow an Int.
  cost: i128,
}

// Whether a plan brings just as many keys to the threshold as its goal lacks, at the cost it says.
pub spec fn meets_its_goal<K: Key + Owned>(plan: Plan<K>, totals: Map<K, Int>) -> Bool {
  are_top_ups(plan.top_ups, totals, plan.goal.threshold)
    and plan.new_keys >= 0
    and plan.top_ups.size + plan.new_keys == plan.goal.missing
    and plan.cost
      == plan.top_ups.sum(top_up => top_up.amount) + plan.new_keys * max(plan.goal.threshold, 0)
}

// Whether each brings a different key exactly to the threshold.
pub spec fn are_top_ups<K: Key + Owned>(
  top_ups: [TopUp<K>],
  totals: Map<K, Int>,
  threshold: Int,
) -> Bool {
  top_ups.all_distinct(top_up => top_up.key) and every top_up in top_ups {
    top_up.amount > 0
      and totals.get(top_up.key) is some(total)
      and total + top_up.amount == threshold
  }
}

// Whether increments, to these keys or to new ones, could turn `totals` into `later`.
pub spec fn can_grow_into<K: Key>(totals: Map<K, Int>, later: Map<K, Int>) -> Bool {
  covers(later, totals) and every _, total in later { total >= 0 }
}

// Tops up the keys that are nearest to the threshold. No total is negative, so a new key is never
// cheaper than one that exists.
internal fn cheapest<K: Key + Copy + Owned>(totals: Map<K, Int>, goal: Goal) -> Plan<K> {
  proved require goal.missing >= 0 and every _, total in totals { total >= 0 }

  claim result.goal == goal and meets_its_goal(result, totals)
  claim every later: Map<K, Int> {
    if can_grow_into(totals, later)
        and count_from(later, goal.threshold) >= count_from(totals, goal.threshold) + goal.missing {
      later.values().sum() - totals.values().sum() >= result.cost
    }
  }

  if goal.missing == 0 { return Plan { goal, top_ups: [], new_keys: 0, cost: 0 } }

  price = dearest_top_up(totals, goal)
  var top_ups = top_ups_within(totals, goal, price)
  top_ups.sort_by_int(top_up => top_up.amount)
  new_keys = goal.missing - top_ups.size

  // A new key starts at 0, so it meets a negative threshold for nothing.
  var cost = i128(new_keys) * max(goal.threshold, 0)
  for top_up in top_ups { cost += top_up.amount }

  prove new_keys == 0 or price == max(goal.threshold, 0)
  prove cost == price * new_keys + top_ups.sum(top_up => top_up.amount)
  prove every later: Map<K, Int> {
    if can_grow_into(totals, later)
        and count_from(later, goal.threshold) >= count_from(totals, goal.threshold) + goal.missing {
      later.values().sum() - totals.values().sum() >= cost
    }
  } by {
    growth_costs_the_price(totals, later, goal.threshold, price)
  }

  Plan { goal, top_ups, new_keys, cost }
}

// How many of the totals are short of the threshold, by no more than `most`.
spec fn count_within(totals: [Int], threshold: Int, most: Int) -> Int {
  totals.count(total => 0 < threshold - total <= most)
}

// Returns the most that a cheapest plan has to add to one key.
fn dearest_top_up<K: Key>(totals: Map<K, Int>, goal: Goal) -> Int {
  proved require goal.missing > 0 and every _, total in totals { total >= 0 }

  claim 0 <= result <= max(goal.threshold, 0)
  claim count_within(totals.values(), goal.threshold, result - 1) < goal.missing
  claim result == max(goal.threshold, 0)
    or count_within(totals.values(), goal.threshold, result) >= goal.missing

  var shortfalls = List<Int>()
  for position in 0..totals.size {
    invariant every shortfall in shortfalls { 0 < shortfall <= goal.threshold }
    invariant every most: Int {
      shortfalls.count(shortfall => shortfall <= most)
        == count_within(totals.values()[..position], goal.threshold, most)
    }

    total = totals.value_at(position)
    if total < goal.threshold { shortfalls.push(goal.threshold - total) }
  }

  if shortfalls.size < goal.missing { return max(goal.threshold, 0) }
  nth_lowest(shortfalls, goal.missing - 1)
}

// Tops up every key that costs less than `price`, and the oldest of those that cost just that.
fn top_ups_within<K: Key + Copy + Owned>(
  totals: Map<K, Int>,
  goal: Goal,
  price: Int,
) -> List<TopUp<K>> {
  proved require 0 <= price <= max(goal.threshold, 0) and every _, total in totals { total >= 0 }
  proved require count_within(totals.values(), goal.threshold, price - 1) < goal.missing

  claim are_top_ups(result, totals, goal.threshold)
  claim result.size == min(goal.missing, count_within(totals.values(), goal.threshold, price))
  claim takes_every_saving(result, totals.values(), goal.threshold, price)

  // How many of the keys that cost just the price are still wanted.
  var room = goal.missing
    - totals.count((_, total) => total < goal.threshold and goal.threshold - total < price)
  spec first_room = room
  var top_ups = List<TopUp<K>>()
  for position in 0..totals.size {
    invariant are_top_ups(top_ups, totals, goal.threshold)
    invariant every top_up in top_ups { totals.keys()[..position].has(top_up.key) }
    invariant top_ups.size
      == count_within(totals.values()[..position], goal.threshold, price - 1) + first_room - room
    invariant room >= 0
      and top_ups.size <= count_within(totals.values()[..position], goal.threshold, price)
    invariant room == 0
      or top_ups.size == count_within(totals.values()[..position], goal.threshold, price)

    // A key is only passed over if it would save nothing.
    invariant takes_every_saving(top_ups, totals.values()[..position], goal.threshold, price)

    total = totals.value_at(position)
    if total >= goal.threshold { continue }
    amount = goal.threshold - total
    if amount > price or (amount == price and room == 0) { continue }
    if amount == price { room -= 1 }
    top_ups.push(TopUp<K> { key: totals.key_at(position), amount })
  }

  top_ups
}
