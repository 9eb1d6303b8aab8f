// The cheapest way for keyed totals to reach the next level.

import sorted
import ./levels { Goal }

pub data TopUp<K: Owned> { key: K, amount: Int }

pub data Plan<K: Owned> {
  goal: Goal,
  // What to add to keys that exist, smallest amount first. Of keys that tie, the oldest is chosen.
  top_ups: List<TopUp<K>>,
  // How many new keys have to reach the goal's threshold too, when there are too few to top up.
  new_keys: Int,
  // The sum of all that has to be added. It's an i128 since it can outgrow an Int.
  cost: i128,
}

// Tops up the keys that are nearest to the threshold. No total is negative, so a new key is never
// cheaper than one that exists.
internal fn cheapest<K: Key + Copy + Owned>(totals: Map<K, Int>, goal: Goal) -> Plan<K> {
  var shortfalls = List<(Int, Int)>()
  for position in 0..totals.size {
    total = totals.value_at(position)
    if total < goal.threshold { shortfalls.push((goal.threshold - total, position)) }
  }

  nearest = sorted.smallest(shortfalls, goal.missing, (a, b) => a < b)
  top_ups = nearest.map(((amount, position)) => TopUp<K> { key: totals.key_at(position), amount })
  new_keys = goal.missing - top_ups.size

  // A new key starts at 0, so it meets a negative threshold for nothing.
  var cost = i128(new_keys) * max(goal.threshold, 0)
  for top_up in top_ups { cost += top_up.amount }
  Plan { goal, top_ups, new_keys, cost }
}
