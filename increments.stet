// The history of a keyed tracker. It says what the totals truly are, and what they were at any
// date. Tallies keeps its history, and only proofs have that of a KeyedSketch.

import ./dates { is_latest }
import ./ladder { Ladder }
import ./levels { count_toward, reaches }
import ./scale { Positive, Scale }
import ./totals { higher_totals_count_as_many, is_counted, is_sum }

pub data Increment<K: Key> { key: K, amount: Int, at: Moment }

pub spec fn times_of<K: Key>(history: [Increment<K>]) -> [Moment] {
  history.map(increment => increment.at)
}

// The increments that had happened by a date.
pub spec fn until<K: Key>(history: [Increment<K>], date: Moment) -> [Increment<K>] {
  history.filter(increment => increment.at <= date)
}

pub spec fn was_added<K: Key>(history: [Increment<K>], key: K) -> Bool {
  any increment in history { increment.key == key }
}

pub spec fn true_total<K: Key>(history: [Increment<K>], key: K) -> Int {
  history.sum(increment => if increment.key == key { increment.amount } else { 0 })
}

// Whether every key was really added, and no total is above the true one.
pub spec fn is_within<K: Key>(totals: Map<K, Int>, history: [Increment<K>]) -> Bool {
  opaque

  every key, total in totals {
    was_added(history, key) and total <= true_total(history, key)
  }
}

// Whether every key that was added is there, with at least its true total, or as much as fits.
pub spec fn has_true_totals<K: Key>(totals: Map<K, Int>, history: [Increment<K>]) -> Bool {
  every increment in history {
    totals.get(increment.key) is some(total)
      and total >= min(true_total(history, increment.key), Int.max_value())
  }
}

// Whether the increments have no more than `most` different keys.
pub spec fn has_few_keys<K: Key>(history: [Increment<K>], most: Int) -> Bool {
  any keys: List<K> {
    keys.size <= most and every increment in history { keys.has(increment.key) }
  }
}

// Whether the true totals reach a level.
pub spec fn truly_reaches<K: Key>(scale: Scale, history: [Increment<K>], level: Int) -> Bool {
  opaque

  every totals: Map<K, Int> {
    if has_true_totals(totals, history) { reaches(scale, totals.values(), level) }
  }
}

// Whether they had reached it by a date. Level 0 has no date.
pub spec fn is_reached_by<K: Key>(
  scale: Scale,
  history: [Increment<K>],
  level: Int,
  date: Moment?,
) -> Bool {
  if date is some(at) { truly_reaches(scale, until(history, at), level) } else { level == 0 }
}

// Whether they had reached it from a date on, and not before. Level 0 has no date.
pub spec fn is_first_reached_at<K: Key>(
  scale: Scale,
  history: [Increment<K>],
  level: Int,
  date: Moment?,
) -> Bool {
  if date is some(first) {
    every at: Moment {
      truly_reaches(scale, until(history, at), level) == (at >= first)
    }
  } else {
    level == 0
  }
}

pub proof fn few_keys_make_few_totals<K: Key>(
  history: [Increment<K>],
  kept: Map<K, Int>,
  most: Int,
) {
  require is_within(kept, history)

  claim if has_few_keys(history, most) { kept.size <= most }

  prove every keys: List<K> {
    if every increment in history { keys.has(increment.key) } { kept.size <= keys.size }
  } by {
    pigeonhole(kept.entry_list(), entry => entry.key, keys)
  }
}

pub proof fn no_history_leaves_no_totals<K: Key>(totals: Map<K, Int>, history: [Increment<K>]) {
  require is_within(totals, history)

  claim if times_of(history).is_empty() { totals.is_empty() }
}

// Forgetting keys overstates no total, but the totals are no longer the true ones.
pub proof fn forgetting_shows<K: Key>(
  kept: Map<K, Int>,
  totals: Map<K, Int>,
  history: [Increment<K>],
) {
  require is_within(totals, history), every key, total in kept { totals.get(key) == total }

  claim is_within(kept, history)
  claim if kept.size < totals.size { not has_true_totals(kept, history) }

  // True totals would have every key that was added, and so at least as many.
  if has_true_totals(kept, history) {
    pigeonhole(totals.entry_list(), entry => entry.key, kept.entry_list().map(entry => entry.key))
  }
}

pub proof fn totals_follow_an_increment<K: Key>(
  before: Map<K, Int>,
  history: [Increment<K>],
  next: Increment<K>,
  totals: Map<K, Int>,
) {
  require every _, total in before { total >= 0 }
  require next.amount >= 0, every increment in history { increment.amount >= 0 }
  require totals.get(next.key) == (before.get(next.key) else 0) + next.amount
  require every other: K { other == next.key or totals.get(other) == before.get(other) }

  claim if is_within(before, history) { is_within(totals, history + [next]) }
  claim if has_true_totals(before, history) { has_true_totals(totals, history + [next]) }
}

pub proof fn true_totals_add_up<K: Key>(
  ours: Map<K, Int>,
  our_history: [Increment<K>],
  theirs: Map<K, Int>,
  their_history: [Increment<K>],
  sums: Map<K, Int>,
) {
  require (every _, total in ours { total >= 0 }) and every _, total in theirs { total >= 0 }
  require every increment in our_history + their_history { increment.amount >= 0 }
  require is_sum(sums, ours, theirs)

  claim if is_within(ours, our_history) and is_within(theirs, their_history) {
    is_within(sums, our_history + their_history)
  }

  claim if has_true_totals(ours, our_history) and has_true_totals(theirs, their_history) {
    has_true_totals(sums, our_history + their_history)
  }

  prove every increment in our_history + their_history {
    if has_true_totals(ours, our_history) and has_true_totals(theirs, their_history) {
      sums.get(increment.key) is some(total)
        and total >= min(true_total(our_history + their_history, increment.key), Int.max_value())
    }
  }
}

pub proof fn true_totals_reach_as_far<K: Key>(
  scale: Scale,
  history: [Increment<K>],
  kept: Map<K, Int>,
  level: Int,
) {
  require is_within(kept, history), reaches(scale, kept.values(), level)

  claim truly_reaches(scale, history, level)

  prove every totals: Map<K, Int> {
    if has_true_totals(totals, history) { reaches(scale, totals.values(), level) }
  } by {
    higher_totals_count_as_many(scale, totals, kept, level)
  }
}

// A level that has been reached at all had been reached by the latest time.
pub proof fn reached_by_the_latest<K: Key>(
  scale: Scale,
  history: [Increment<K>],
  kept: Map<K, Int>,
  level: Int,
  date: Moment?,
) {
  require is_within(kept, history), reaches(scale, kept.values(), level)

  claim if is_latest(times_of(history), date) { is_reached_by(scale, history, level, date) }

  true_totals_reach_as_far(scale, history, kept, level)
}

// A date stays safe when there are more increments, before it or after it.
pub proof fn stays_reached<K: Key>(
  scale: Scale,
  history: [Increment<K>],
  more: [Increment<K>],
  level: Int,
  date: Moment?,
) {
  require is_reached_by(scale, history, level, date)
  require every increment in more { increment.amount >= 0 }

  claim is_reached_by(scale, history + more, level, date)
  claim is_reached_by(scale, more + history, level, date)

  if date is some(at) {
    more_reach_as_far(scale, until(history, at), until(more, at), level)
  }
}

proof fn more_reach_as_far<K: Key>(
  scale: Scale,
  history: [Increment<K>],
  more: [Increment<K>],
  level: Int,
) {
  require truly_reaches(scale, history, level), every increment in more { increment.amount >= 0 }

  claim truly_reaches(scale, history + more, level) and truly_reaches(scale, more + history, level)
}

// Whether `larger` gives each key of `smaller` at least as much.
spec fn gives_as_much<K: Key>(larger: [Increment<K>], smaller: [Increment<K>]) -> Bool {
  every increment in smaller {
    was_added(larger, increment.key)
      and true_total(larger, increment.key) >= true_total(smaller, increment.key)
  }
}

proof fn as_much_reaches_as_far<K: Key>(
  scale: Scale,
  larger: [Increment<K>],
  smaller: [Increment<K>],
  level: Int,
) {
  require gives_as_much(larger, smaller)

  claim if truly_reaches(scale, smaller, level) { truly_reaches(scale, larger, level) }
}

// A ladder that counts the true totals shows which levels they reach.
pub proof fn ladder_is_true<K: Key>(
  scale: Scale,
  history: [Increment<K>],
  totals: Map<K, Int>,
  ladder: Ladder,
) {
  require is_counted(scale, totals, ladder), is_within(totals, history)
  require has_true_totals(totals, history)

  claim every level: Positive {
    truly_reaches(scale, history, level) == (level <= ladder.level)
  }

  prove every level: Positive {
    reaches(scale, totals.values(), level) == (level <= ladder.level)
  } by {
    prove if level <= ladder.level {
      count_toward(scale, totals.values(), level)
        >= count_toward(scale, totals.values(), ladder.level)
    }
  }

  prove every level: Positive {
    if level <= ladder.level { truly_reaches(scale, history, level) }
  } by {
    true_totals_reach_as_far(scale, history, totals, level)
  }
}

// In order of time, the increment that completes a level dates it. `done` is those before it.
pub proof fn dated_by_the_one_that_completes_it<K: Key>(
  scale: Scale,
  done: [Increment<K>],
  next: Increment<K>,
  rest: [Increment<K>],
  level: Int,
) {
  require every increment in done { increment.at <= next.at and increment.amount >= 0 }
  require every increment in rest { increment.at >= next.at and increment.amount >= 0 }
  require not truly_reaches(scale, done, level), truly_reaches(scale, done + [next], level)

  claim is_first_reached_at(scale, done + [next] + rest, level, next.at)

  prove every at: Moment {
    truly_reaches(scale, until(done + [next] + rest, at), level) == (at >= next.at)
  } by {
    if at >= next.at {
      prove until(done + [next] + rest, at) == done + [next] + until(rest, at)
      more_reach_as_far(scale, done + [next], until(rest, at), level)
    } else {
      prove until(done + [next] + rest, at) == until(done, at)
      as_much_reaches_as_far(scale, done, until(done, at), level)
    }
  }
}

// An increment that's no earlier than a level's date doesn't move it.
pub proof fn later_ones_keep_the_date<K: Key>(
  scale: Scale,
  history: [Increment<K>],
  next: Increment<K>,
  level: Int,
  date: Moment?,
) {
  require is_first_reached_at(scale, history, level, date), next.amount >= 0
  require if date is some(first) { first <= next.at }

  claim is_first_reached_at(scale, history + [next], level, date)

  if date is some(first) {
    prove every at: Moment {
      truly_reaches(scale, until(history + [next], at), level) == (at >= first)
    } by {
      if at >= next.at { more_reach_as_far(scale, until(history, at), [next], level) }
    }
  }
}

// A date doesn't depend on the order in which the increments came.
pub proof fn order_keeps_the_date<K: Key>(
  scale: Scale,
  history: [Increment<K>],
  reordered: [Increment<K>],
  level: Int,
  first: Moment,
) {
  require is_permutation(history, reordered), is_first_reached_at(scale, history, level, first)

  claim is_first_reached_at(scale, reordered, level, first)

  prove every at: Moment {
    truly_reaches(scale, until(reordered, at), level)
      == truly_reaches(scale, until(history, at), level)
  } by {
    // Reordering changes no key's total, so each list reaches as far as the other.
    as_much_reaches_as_far(scale, until(history, at), until(reordered, at), level)
    as_much_reaches_as_far(scale, until(reordered, at), until(history, at), level)
  }
}
