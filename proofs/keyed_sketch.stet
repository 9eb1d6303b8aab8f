// Why a keyed sketch overstates nothing when it forgets keys, and why its dates are never early.

part of keyed_sketch

proof fn few_keys_make_few_totals<K: Key>(history: [Increment<K>], kept: Map<K, Int>, most: Int) {
  require is_within(kept, history)

  claim if has_few_keys(history, most) { kept.size <= most }

  prove every keys: List<K> {
    if every increment in history { keys.has(increment.key) } { kept.size <= keys.size }
  } by {
    pigeonhole(kept.entry_list(), entry => entry.key, keys)
  }
}

// Forgetting keys overstates no total, but the totals are no longer the true ones.
proof fn forgetting_shows<K: Key>(kept: Map<K, Int>, totals: Map<K, Int>, history: [Increment<K>]) {
  require is_within(totals, history), every key, total in kept { totals.get(key) == total }

  claim is_within(kept, history)
  claim if kept.size < totals.size { not has_true_totals(kept, history) }

  // True totals would have every key that was added, and so at least as many.
  if has_true_totals(kept, history) {
    pigeonhole(totals.entry_list(), entry => entry.key, kept.entry_list().map(entry => entry.key))
  }
}

proof fn counts_from_its_threshold<K: Key>(scale: Scale, totals: Map<K, Int>, level: Int) {
  claim count_toward(scale, totals.values(), level)
    == if scale.exact_threshold(level) is some(bar) { count_reaching(totals, bar) } else { 0 }
}

// A level that has been reached at all had been reached by the latest time.
proof fn reached_by_the_latest<K: Key>(
  scale: Scale,
  history: [Increment<K>],
  kept: Map<K, Int>,
  level: Int,
  date: Moment?,
) {
  require is_within(kept, history), reaches(scale, kept.values(), level)

  claim if is_latest(times_of(history), date) { is_reached_by(scale, history, level, date) }

  true_totals_reach_as_far(scale, history, kept, level)
}

// A date stays safe when there are more increments, before it or after it.
proof fn stays_reached<K: Key>(
  scale: Scale,
  history: [Increment<K>],
  more: [Increment<K>],
  level: Int,
  date: Moment?,
) {
  require is_reached_by(scale, history, level, date)
  require every increment in more { increment.amount >= 0 }

  claim is_reached_by(scale, history + more, level, date)
  claim is_reached_by(scale, more + history, level, date)

  if date is some(at) {
    more_reach_as_far(scale, until(history, at), until(more, at), level)
  }
}
