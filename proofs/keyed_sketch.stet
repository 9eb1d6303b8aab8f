// Why a keyed sketch's date is never early, and its goals are enough for the real totals.

part of keyed_sketch

// A level either keeps a date that was safe before the increment, or gets the latest time.
proof fn an_add_is_dated_safely<K: Key + Copy + Owned>(
  before: KeyedSketch<K>,
  added: Increment<K>,
  kept: KeptTotals<K>,
  dates: Dates,
) {
  require identical(kept.scale, before.kept.scale), kept.history == before.kept.history + [added]
  require added.amount >= 0, is_dated_by_add(before.dates, dates)
  require dates.level == kept.ladder.level, dates.times == times_of(kept.history)

  claim is_reached_by(kept.scale, kept.history, dates.level, dates.reached_at)

  stays_reached(
    kept.scale,
    before.kept.history,
    [added],
    before.dates.level,
    before.dates.reached_at,
  )
  reached_by_the_latest(kept.scale, kept.history, kept.totals, dates.level, dates.reached_at)
}

// A level either keeps a date that was safe on one side, or gets the latest time.
proof fn a_merge_is_dated_safely<K: Key + Copy + Owned>(
  ours: KeyedSketch<K>,
  theirs: KeyedSketch<K>,
  kept: KeptTotals<K>,
  dates: Dates,
) {
  require identical(kept.scale, ours.kept.scale), ours.kept.scale == theirs.kept.scale
  require kept.history == ours.kept.history + theirs.kept.history
  require is_dated_by_merge(ours.dates, theirs.dates, dates)
  require dates.level == kept.ladder.level, dates.times == times_of(kept.history)

  claim is_reached_by(kept.scale, kept.history, dates.level, dates.reached_at)

  prove is_reached_by(kept.scale, kept.history, ours.dates.level, ours.dates.reached_at) by {
    stays_reached(
      kept.scale, ours.kept.history, theirs.kept.history, ours.dates.level, ours.dates.reached_at,
    )
  }

  prove is_reached_by(kept.scale, kept.history, theirs.dates.level, theirs.dates.reached_at) by {
    stays_reached(
      theirs.kept.scale, theirs.kept.history, ours.kept.history, theirs.dates.level,
      theirs.dates.reached_at,
    )
  }

  reached_by_the_latest(kept.scale, kept.history, kept.totals, dates.level, dates.reached_at)
}

// A level that has been reached at all had been reached by the latest time.
proof fn reached_by_the_latest<K: Key>(
  scale: Scale,
  history: [Increment<K>],
  kept: Map<K, Int>,
  level: Int,
  date: Moment?,
) {
  require is_within(kept, history), reaches(scale, kept.values(), level)

  claim if is_latest(times_of(history), date) { is_reached_by(scale, history, level, date) }

  true_totals_reach_as_far(scale, history, kept, level)
}

// A date stays safe when there are more increments, before it or after it.
proof fn stays_reached<K: Key>(
  scale: Scale,
  history: [Increment<K>],
  more: [Increment<K>],
  level: Int,
  date: Moment?,
) {
  require is_reached_by(scale, history, level, date)
  require every increment in more { increment.amount >= 0 }

  claim is_reached_by(scale, history + more, level, date)
  claim is_reached_by(scale, more + history, level, date)

  if date is some(at) {
    more_reach_as_far(scale, until(history, at), until(more, at), level)
  }
}

proof fn no_history_leaves_no_totals<K: Key>(totals: Map<K, Int>, history: [Increment<K>]) {
  require is_within(totals, history)

  claim if times_of(history).is_empty() { totals.is_empty() }
}

proof fn true_totals_count_as_many<K: Key + Copy + Owned>(kept: KeptTotals<K>, level: Int) {
  claim every totals: Map<K, Int> {
    if has_true_totals(totals, kept.history) {
      count_toward(kept.scale, totals.values(), level)
        >= count_toward(kept.scale, kept.totals.values(), level)
    }
  } by {
    higher_totals_count_as_many(kept.scale, totals, kept.totals, level)
  }
}
