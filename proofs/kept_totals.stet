// Why forgetting the lowest totals overstates nothing, and takes nothing from a level or a goal.

part of kept_totals

proof fn few_keys_make_few_totals<K: Key>(history: [Increment<K>], kept: Map<K, Int>, most: Int) {
  require is_within(kept, history)

  claim if has_few_keys(history, most) { kept.size <= most }

  prove every keys: List<K> {
    if every increment in history { keys.has(increment.key) } { kept.size <= keys.size }
  } by {
    pigeonhole(kept.entry_list(), entry => entry.key, keys)
  }
}

// Forgetting keys overstates no total, but the totals are no longer the true ones.
proof fn forgetting_shows<K: Key>(kept: Map<K, Int>, totals: Map<K, Int>, history: [Increment<K>]) {
  require is_within(totals, history), every key, total in kept { totals.get(key) == total }

  claim is_within(kept, history)
  claim if kept.size < totals.size { not has_true_totals(kept, history) }

  // True totals would have every key that was added, and so at least as many.
  if has_true_totals(kept, history) {
    pigeonhole(totals.entry_list(), entry => entry.key, kept.entry_list().map(entry => entry.key))
  }
}

// The requirements are what `highest` claims, when it keeps at least as many totals as the level.
proof fn the_highest_hold_up_the_ladder<K: Key>(
  scale: Scale,
  kept: Map<K, Int>,
  totals: Map<K, Int>,
  ladder: Ladder,
) {
  require is_counted(scale, totals, ladder), kept.size >= ladder.level
  require every key, total in kept { totals.get(key) == total }
  require every threshold: Int {
    count_reaching(kept, threshold) == min(kept.size, count_reaching(totals, threshold))
  }

  require every key, total in totals { kept.has(key) or count_reaching(totals, total) > kept.size }

  claim is_counted(scale, kept, ladder)
  claim every key, total in totals { kept.has(key) or not scale.meets(total, ladder.level + 1) }

  ladder.ahead_is_the_most()
  prove every level: Positive {
    count_toward(scale, kept.values(), level)
      == min(kept.size, count_toward(scale, totals.values(), level))
  } by {
    // To count toward a level is to reach a threshold, which is what `highest` speaks of.
    counts_from_its_threshold(scale, kept, level)

    // The same goes for the totals that it was given.
    counts_from_its_threshold(scale, totals, level)
  }

  // No more keys count toward the next level than were kept, so they're all among the highest.
  counts_from_its_threshold(scale, totals, ladder.level + 1)
}

proof fn counts_from_its_threshold<K: Key>(scale: Scale, totals: Map<K, Int>, level: Int) {
  claim count_toward(scale, totals.values(), level)
    == if scale.exact_threshold(level) is some(bar) { count_reaching(totals, bar) } else { 0 }
}
