// The cheapest way for keyed totals to reach a level.

part proofs/plans

import ./levels { Goal }
import ./select { nth_lowest }
import ./totals { count_reaching, covers }

pub data TopUp<K: Owned> { key: K, amount: Int }

pub data Plan<K: Owned> {
  goal: Goal,
  // What to add to keys that exist and aren't closed, smallest amount first. Of keys that tie, the
  // oldest is chosen.
  top_ups: List<TopUp<K>>,
  // How many new keys have to reach the goal's threshold too, when there are too few to top up. A
  // new key is one that has been neither added nor closed.
  new_keys: Int,
  // The sum of all that has to be added. It's an i128 since it can outgrow an Int.
  cost: i128,
}

// Whether a plan brings just as many keys to the threshold as its goal lacks, at the cost it says.
pub spec fn meets_its_goal<K: Key + Owned>(
  plan: Plan<K>,
  totals: Map<K, Int>,
  closed: Map<K, Moment>,
) -> Bool {
  are_top_ups(plan.top_ups, totals, closed, plan.goal.threshold)
    and plan.new_keys >= 0
    and plan.top_ups.size + plan.new_keys == plan.goal.missing
    and plan.cost
      == plan.top_ups.sum(top_up => top_up.amount) + plan.new_keys * max(plan.goal.threshold, 0)
}

// Whether each brings a different open key exactly to the threshold.
pub spec fn are_top_ups<K: Key + Owned>(
  top_ups: [TopUp<K>],
  totals: Map<K, Int>,
  closed: Map<K, Moment>,
  threshold: Int,
) -> Bool {
  top_ups.all_distinct(top_up => top_up.key) and every top_up in top_ups {
    top_up.amount > 0
      and not closed.has(top_up.key)
      and totals.get(top_up.key) is some(total)
      and total + top_up.amount == threshold
  }
}

// Whether increments, to open keys or to new ones, could turn `totals` into `later`.
pub spec fn can_grow_into<K: Key>(
  totals: Map<K, Int>,
  closed: Map<K, Moment>,
  later: Map<K, Int>,
) -> Bool {
  covers(later, totals) and every key, total in later {
    total >= 0 and if closed.has(key) { totals.get(key) == total }
  }
}

// Tops up the open keys that are nearest to the threshold. No total is negative, so a new key is
// never cheaper than one that exists.
internal fn cheapest<K: Key + Copy + Owned>(
  totals: Map<K, Int>,
  closed: Map<K, Moment>,
  goal: Goal,
) -> Plan<K> {
  proved require goal.missing >= 0 and every _, total in totals { total >= 0 }

  claim result.goal == goal and meets_its_goal(result, totals, closed)
  claim every later: Map<K, Int> {
    if can_grow_into(totals, closed, later)
        and (goal.missing == 0
          or count_reaching(later, goal.threshold)
            >= count_reaching(totals, goal.threshold) + goal.missing) {
      later.values().sum() - totals.values().sum() >= result.cost
    }
  }

  if goal.missing == 0 {
    prove every later: Map<K, Int> {
      if can_grow_into(totals, closed, later) { later.values().sum() >= totals.values().sum() }
    } by {
      growth_costs_the_price(totals, closed, later, goal.threshold, 0)
    }

    return Plan { goal, top_ups: [], new_keys: 0, cost: 0 }
  }

  price = dearest_top_up(totals, closed, goal)
  var top_ups = top_ups_within(totals, closed, goal, price)
  top_ups.sort_by_int(top_up => top_up.amount)
  new_keys = goal.missing - top_ups.size

  // A new key starts at 0, so it meets a negative threshold for nothing.
  var cost = i128(new_keys) * max(goal.threshold, 0)
  for top_up in top_ups { cost += top_up.amount }

  // New keys are only taken when they're the dearest part of the plan.
  prove new_keys == 0 or price == max(goal.threshold, 0)
  prove cost == price * new_keys + top_ups.sum(top_up => top_up.amount)
  prove every later: Map<K, Int> {
    if can_grow_into(totals, closed, later)
        and count_reaching(later, goal.threshold)
          >= count_reaching(totals, goal.threshold) + goal.missing {
      later.values().sum() - totals.values().sum() >= cost
    }
  } by {
    growth_costs_the_price(totals, closed, later, goal.threshold, price)
  }

  Plan { goal, top_ups, new_keys, cost }
}

// How many of the open keys are short of the threshold, by no more than `most`.
spec fn count_within<K: Key>(
  entries: [MapEntry<K, Int>],
  closed: Map<K, Moment>,
  threshold: Int,
  most: Int,
) -> Int {
  entries.count(entry => 0 < threshold - entry.value <= most and not closed.has(entry.key))
}

// Returns the most that a cheapest plan has to add to one key.
fn dearest_top_up<K: Key>(totals: Map<K, Int>, closed: Map<K, Moment>, goal: Goal) -> Int {
  proved require goal.missing > 0 and every _, total in totals { total >= 0 }

  claim 0 <= result <= max(goal.threshold, 0)
  claim count_within(totals.entry_list(), closed, goal.threshold, result - 1) < goal.missing
  claim result == max(goal.threshold, 0)
    or count_within(totals.entry_list(), closed, goal.threshold, result) >= goal.missing

  var shortfalls = List<Int>()
  for position in 0..totals.size {
    invariant every most: Int {
      shortfalls.count(shortfall => shortfall <= most)
        == count_within(totals.entry_list()[..position], closed, goal.threshold, most)
    }

    total = totals.value_at(position)
    if total < goal.threshold and not closed.has(totals.key_at(position)) {
      shortfalls.push(goal.threshold - total)
    }
  }

  if shortfalls.size < goal.missing { return max(goal.threshold, 0) }
  nth_lowest(shortfalls, goal.missing - 1)
}

// Tops up every open key that costs less than `price`, and the oldest of those that cost just that.
fn top_ups_within<K: Key + Copy + Owned>(
  totals: Map<K, Int>,
  closed: Map<K, Moment>,
  goal: Goal,
  price: Int,
) -> List<TopUp<K>> {
  proved require 0 <= price <= max(goal.threshold, 0) and every _, total in totals { total >= 0 }
  proved require count_within(totals.entry_list(), closed, goal.threshold, price - 1) < goal.missing

  claim are_top_ups(result, totals, closed, goal.threshold)
  claim result.size
    == min(goal.missing, count_within(totals.entry_list(), closed, goal.threshold, price))
  claim takes_every_saving(result, totals.entry_list(), closed, goal.threshold, price)

  // How many of the keys that cost just the price are still wanted.
  var room = goal.missing - totals.count(
    (key, total) => total < goal.threshold
      and goal.threshold - total < price
      and not closed.has(key)
  )
  spec first_room = room
  var top_ups = List<TopUp<K>>()
  for position in 0..totals.size {
    invariant are_top_ups(top_ups, totals, closed, goal.threshold)
    invariant every top_up in top_ups { totals.keys()[..position].has(top_up.key) }
    invariant top_ups.size
      == count_within(totals.entry_list()[..position], closed, goal.threshold, price - 1)
        + first_room
        - room
    invariant room >= 0
      and top_ups.size
        <= count_within(totals.entry_list()[..position], closed, goal.threshold, price)
    invariant room == 0
      or top_ups.size
        == count_within(totals.entry_list()[..position], closed, goal.threshold, price)

    // A key is only passed over if it would save nothing.
    invariant takes_every_saving(
      top_ups,
      totals.entry_list()[..position],
      closed,
      goal.threshold,
      price,
    )

    total = totals.value_at(position)
    if total >= goal.threshold { continue }
    amount = goal.threshold - total
    if amount > price or (amount == price and room == 0) { continue }
    if closed.has(totals.key_at(position)) { continue }
    if amount == price { room -= 1 }
    top_ups.push(TopUp<K> { key: totals.key_at(position), amount })
  }

  top_ups
}
