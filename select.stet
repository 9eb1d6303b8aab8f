// Finds numbers by their place in a sorted order, in time in proportion to how many there are.

import random { Rng }
import sorted

// Returns the number that a sort would put at position `n`.
pub fn nth_lowest(take numbers: List<Int>, n: Int) -> Int {
  require 0 <= n < numbers.size

  claim (old numbers).has(result)
  claim (old numbers).count(x => x < result) <= n < (old numbers).count(x => x <= result)

  sorted.select_nth(edit numbers, n, (a, b) => a < b)

  // The library doesn't claim the order of its answer. So that no proof has to trust it, an answer
  // that's out of order is sorted.
  if not is_split(numbers, n) { numbers.sort() }
  nth = numbers[n]
  prove is_permutation(numbers, old numbers)
  prove numbers[n..].count(x => x < nth) == 0
  prove numbers[..n + 1].count(x => x <= nth) == n + 1
  nth
}

fn is_split(numbers: [Int], n: Int) -> Bool {
  nth = numbers[n]
  numbers[..n].all(x => x <= nth) and numbers[n..].all(x => x >= nth)
}

// Returns the `count` entries with the highest totals. Those that tie for the last places draw
// lots. If the oldest always won they would shut out later keys, and a fixed pattern can fall in
// step with keys that take turns, so that they never last until their next one.
pub fn highest<K: Key + Copy + Owned>(
  totals: Map<K, Int>,
  count: Int,
  edit lots: Rng,
) -> Map<K, Int> {
  require 0 <= count < totals.size

  claim result.size == count and are_highest(result, totals)
  claim every threshold: Int {
    count_reaching(result, threshold) == min(count, count_reaching(totals, threshold))
  }

  claim every key, total in totals { result.has(key) or count_reaching(totals, total) > count }

  cutoff = nth_lowest(totals.values(), totals.size - 1 - count)

  // Of the `tied` totals at the cutoff that are still to come, there's room for `room`.
  var tied = totals.count((_, total) => total == cutoff)
  var room = count - totals.count((_, total) => total > cutoff)
  var kept = Map<K, Int>()
  for position in 0..totals.size {
    invariant 0 <= room <= tied
    invariant tied == totals.values()[position..].count(total => total == cutoff)
    invariant kept.size + room + totals.values()[position..].count(total => total > cutoff) == count
    invariant every key, total in kept {
      total >= cutoff and totals.get(key) == total and totals.keys()[..position].has(key)
    }

    invariant every done in 0..position {
      totals.value_at(done) <= cutoff or kept.has(totals.key_at(done))
    }

    invariant every threshold: Int {
      if threshold > cutoff {
        count_reaching(kept, threshold)
          == totals.values()[..position].count(total => total >= threshold)
      }
    }

    total = totals.value_at(position)
    if total < cutoff { continue }
    if total == cutoff {
      stays = lots.below(tied) < room
      tied -= 1
      if not stays { continue }
      room -= 1
    }

    kept.set(totals.key_at(position), total)
  }

  kept
}

// Whether `kept` is part of `totals`, and nothing that it leaves out is higher than what it has.
pub spec fn are_highest<K: Key>(kept: Map<K, Int>, totals: Map<K, Int>) -> Bool {
  (every key, total in kept { totals.get(key) == total }) and every key, total in totals {
    kept.has(key) or every _, other in kept { other >= total }
  }
}

// How many of the totals have reached a threshold.
pub spec fn count_reaching<K: Key>(totals: Map<K, Int>, threshold: Int) -> Int {
  totals.values().count(total => total >= threshold)
}
