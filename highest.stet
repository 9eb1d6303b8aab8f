// Chooses the keys that a keyed sketch keeps.

import random { Rng }
import ./select { nth_lowest }
import ./totals { count_reaching }

// Returns the `count` entries with the highest totals. Those that tie for the last places draw
// lots. If the oldest always won they would shut out later keys, and a fixed pattern can fall in
// step with keys that take turns, so that they never last until their next one.
pub fn highest<K: Key + Copy + Owned>(
  totals: Map<K, Int>,
  count: Int,
  edit lots: Rng,
) -> Map<K, Int> {
  require 0 <= count < totals.size

  claim result.size == count and are_highest(result, totals)
  claim every threshold: Int {
    count_reaching(result, threshold) == min(count, count_reaching(totals, threshold))
  }

  claim every key, total in totals { result.has(key) or count_reaching(totals, total) > count }

  cutoff = nth_lowest(totals.values(), totals.size - 1 - count)

  // Of the `tied` totals at the cutoff that are still to come, there's room for `room`.
  var tied = totals.count((_, total) => total == cutoff)
  var room = count - totals.count((_, total) => total > cutoff)
  var kept = Map<K, Int>()
  for position in 0..totals.size {
    invariant 0 <= room <= tied
    invariant tied == totals.values()[position..].count(total => total == cutoff)
    invariant kept.size + room + totals.values()[position..].count(total => total > cutoff) == count
    invariant every key, total in kept {
      total >= cutoff and totals.get(key) == total and totals.keys()[..position].has(key)
    }

    invariant every done in 0..position {
      totals.value_at(done) <= cutoff or kept.has(totals.key_at(done))
    }

    invariant every threshold: Int {
      if threshold > cutoff {
        count_reaching(kept, threshold)
          == totals.values()[..position].count(total => total >= threshold)
      }
    }

    total = totals.value_at(position)
    if total < cutoff { continue }
    if total == cutoff {
      stays = lots.below(tied) < room
      tied -= 1
      if not stays { continue }
      room -= 1
    }

    kept.set(totals.key_at(position), total)
  }

  kept
}

// Whether `kept` is part of `totals`, and nothing that it leaves out is higher than what it has.
pub spec fn are_highest<K: Key>(kept: Map<K, Int>, totals: Map<K, Int>) -> Bool {
  (every key, total in kept { totals.get(key) == total }) and every key, total in totals {
    kept.has(key) or every _, other in kept { other >= total }
  }
}
