// The history of a keyed tracker. It says what the totals truly are, and what they were at any
// date. Tallies keeps its history, and only proofs have that of a KeyedSketch.

part proofs/increments

import ./ladder { Ladder }
import ./levels { count_toward, reaches }
import ./scale { Positive, Scale }
import ./totals { higher_totals_count_as_many, is_counted, is_sum }

pub data Increment<K: Key> { key: K, amount: Int, at: Moment }

pub spec fn times_of<K: Key>(history: [Increment<K>]) -> [Moment] {
  history.map(increment => increment.at)
}

// The increments that had happened by a date.
pub spec fn until<K: Key>(history: [Increment<K>], date: Moment) -> [Increment<K>] {
  history.filter(increment => increment.at <= date)
}

pub spec fn was_added<K: Key>(history: [Increment<K>], key: K) -> Bool {
  any increment in history { increment.key == key }
}

pub spec fn true_total<K: Key>(history: [Increment<K>], key: K) -> Int {
  history.sum(increment => if increment.key == key { increment.amount } else { 0 })
}

// Whether every key was really added, and no total is above the true one. It's opaque because it
// sums the history for each key, and both trackers claim it, so it would slow every proof about
// them. Their methods keep it true by the lemmas in proofs/, and needn't look inside it.
pub spec fn is_within<K: Key>(totals: Map<K, Int>, history: [Increment<K>]) -> Bool {
  opaque

  every key, total in totals {
    was_added(history, key) and total <= true_total(history, key)
  }
}

// Whether every key that was added is there, with at least its true total, or as much as fits.
pub spec fn has_true_totals<K: Key>(totals: Map<K, Int>, history: [Increment<K>]) -> Bool {
  every increment in history {
    totals.get(increment.key) is some(total)
      and total >= min(true_total(history, increment.key), Int.max_value())
  }
}

// Whether the increments have no more than `most` different keys.
pub spec fn has_few_keys<K: Key>(history: [Increment<K>], most: Int) -> Bool {
  any keys: List<K> {
    keys.size <= most and every increment in history { keys.has(increment.key) }
  }
}

// Whether the true totals reach a level. It's opaque because it speaks of every possible Map, and
// the claims about dates use it at every moment, which would give the prover far too much to try.
pub spec fn truly_reaches<K: Key>(scale: Scale, history: [Increment<K>], level: Int) -> Bool {
  opaque

  every totals: Map<K, Int> {
    if has_true_totals(totals, history) { reaches(scale, totals.values(), level) }
  }
}

// Whether they reach this level, and no higher one.
pub spec fn is_true_level<K: Key>(scale: Scale, history: [Increment<K>], reached: Int) -> Bool {
  reached >= 0
    and every level: Positive { truly_reaches(scale, history, level) == (level <= reached) }
}

// Whether they had reached a level by a date. Level 0 has no date.
pub spec fn is_reached_by<K: Key>(
  scale: Scale,
  history: [Increment<K>],
  level: Int,
  date: Moment?,
) -> Bool {
  if date is some(at) { truly_reaches(scale, until(history, at), level) } else { level == 0 }
}

// Whether they had reached it from a date on, and not before. Level 0 has no date.
pub spec fn is_first_reached_at<K: Key>(
  scale: Scale,
  history: [Increment<K>],
  level: Int,
  date: Moment?,
) -> Bool {
  if date is some(first) {
    every at: Moment {
      truly_reaches(scale, until(history, at), level) == (at >= first)
    }
  } else {
    level == 0
  }
}
