// How totals keep in step with a history. Both keyed trackers rely on these lemmas.

part of increments

pub proof fn totals_follow_an_increment<K: Key>(
  before: Map<K, Int>,
  history: [Increment<K>],
  next: Increment<K>,
  totals: Map<K, Int>,
) {
  require every _, total in before { total >= 0 }
  require next.amount >= 0, every increment in history { increment.amount >= 0 }
  require totals.get(next.key) == (before.get(next.key) else 0) + next.amount
  require every other: K { other == next.key or totals.get(other) == before.get(other) }

  claim if is_within(before, history) { is_within(totals, history + [next]) }
  claim if has_true_totals(before, history) { has_true_totals(totals, history + [next]) }
}

pub proof fn true_totals_add_up<K: Key>(
  ours: Map<K, Int>,
  our_history: [Increment<K>],
  theirs: Map<K, Int>,
  their_history: [Increment<K>],
  sums: Map<K, Int>,
) {
  require (every _, total in ours { total >= 0 }) and every _, total in theirs { total >= 0 }
  require every increment in our_history + their_history { increment.amount >= 0 }
  require is_sum(sums, ours, theirs)

  claim if is_within(ours, our_history) and is_within(theirs, their_history) {
    is_within(sums, our_history + their_history)
  }

  claim if has_true_totals(ours, our_history) and has_true_totals(theirs, their_history) {
    has_true_totals(sums, our_history + their_history)
  }

  prove every increment in our_history + their_history {
    if has_true_totals(ours, our_history) and has_true_totals(theirs, their_history) {
      sums.get(increment.key) is some(total)
        and total >= min(true_total(our_history + their_history, increment.key), Int.max_value())
    }
  }
}

pub proof fn true_totals_reach_as_far<K: Key>(
  scale: Scale,
  history: [Increment<K>],
  kept: Map<K, Int>,
  level: Int,
) {
  require is_within(kept, history), reaches(scale, kept.values(), level)

  claim truly_reaches(scale, history, level)

  prove every totals: Map<K, Int> {
    if has_true_totals(totals, history) { reaches(scale, totals.values(), level) }
  } by {
    higher_totals_count_as_many(scale, totals, kept, level)
  }
}

pub proof fn more_reach_as_far<K: Key>(
  scale: Scale,
  history: [Increment<K>],
  more: [Increment<K>],
  level: Int,
) {
  require truly_reaches(scale, history, level), every increment in more { increment.amount >= 0 }

  claim truly_reaches(scale, history + more, level) and truly_reaches(scale, more + history, level)
}

// A ladder that counts the true totals shows which levels they reach.
pub proof fn ladder_is_true<K: Key>(
  scale: Scale,
  history: [Increment<K>],
  totals: Map<K, Int>,
  ladder: Ladder,
) {
  require is_counted(scale, totals, ladder), is_within(totals, history)
  require has_true_totals(totals, history)

  claim is_true_level(scale, history, ladder.level)

  prove every level: Positive {
    reaches(scale, totals.values(), level) == (level <= ladder.level)
  } by {
    prove if level <= ladder.level {
      count_toward(scale, totals.values(), level)
        >= count_toward(scale, totals.values(), ladder.level)
    }
  }

  prove every level: Positive {
    if level <= ladder.level { truly_reaches(scale, history, level) }
  } by {
    true_totals_reach_as_far(scale, history, totals, level)
  }
}
