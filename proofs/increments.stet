// How totals keep in step with a history. Both keyed trackers rely on these lemmas.

part of increments

pub proof fn no_history_leaves_no_totals<K: Key>(totals: Map<K, Int>, history: [Increment<K>]) {
  require is_within(totals, history)

  claim if times_of(history).is_empty() { totals.is_empty() }
}

pub proof fn totals_follow_an_increment<K: Key>(
  before: Map<K, Int>,
  history: [Increment<K>],
  next: Increment<K>,
  totals: Map<K, Int>,
) {
  require every _, total in before { total >= 0 }
  require next.amount >= 0, every increment in history { increment.amount >= 0 }
  require totals.get(next.key) == (before.get(next.key) else 0) + next.amount
  require every other: K { other == next.key or totals.get(other) == before.get(other) }

  claim if is_within(before, history) { is_within(totals, history + [next]) }
  claim if has_true_totals(before, history) { has_true_totals(totals, history + [next]) }
}

pub proof fn true_totals_add_up<K: Key>(
  ours: Map<K, Int>,
  our_history: [Increment<K>],
  theirs: Map<K, Int>,
  their_history: [Increment<K>],
  sums: Map<K, Int>,
) {
  require (every _, total in ours { total >= 0 }) and every _, total in theirs { total >= 0 }
  require every increment in our_history + their_history { increment.amount >= 0 }
  require is_sum(sums, ours, theirs)

  claim if is_within(ours, our_history) and is_within(theirs, their_history) {
    is_within(sums, our_history + their_history)
  }

  claim if has_true_totals(ours, our_history) and has_true_totals(theirs, their_history) {
    has_true_totals(sums, our_history + their_history)
  }

  prove every increment in our_history + their_history {
    if has_true_totals(ours, our_history) and has_true_totals(theirs, their_history) {
      sums.get(increment.key) is some(total)
        and total >= min(true_total(our_history + their_history, increment.key), Int.max_value())
    }
  }
}

pub proof fn true_totals_reach_as_far<K: Key>(
  scale: Scale,
  history: [Increment<K>],
  kept: Map<K, Int>,
  level: Int,
) {
  require is_within(kept, history), reaches(scale, kept.values(), level)

  claim truly_reaches(scale, history, level)

  prove every totals: Map<K, Int> {
    if has_true_totals(totals, history) { reaches(scale, totals.values(), level) }
  } by {
    higher_totals_count_as_many(scale, totals, kept, level)
  }
}

pub proof fn more_reach_as_far<K: Key>(
  scale: Scale,
  history: [Increment<K>],
  more: [Increment<K>],
  level: Int,
) {
  require truly_reaches(scale, history, level), every increment in more { increment.amount >= 0 }

  claim truly_reaches(scale, history + more, level) and truly_reaches(scale, more + history, level)
}
