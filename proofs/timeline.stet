// Why a tally's date is the true one.

part of timeline

// In order of time, the increment that completes a level dates it. `done` is those before it.
proof fn dated_by_the_one_that_completes_it<K: Key>(
  scale: Scale,
  done: [Increment<K>],
  next: Increment<K>,
  rest: [Increment<K>],
  level: Int,
) {
  require every increment in done { increment.at <= next.at and increment.amount >= 0 }
  require every increment in rest { increment.at >= next.at and increment.amount >= 0 }
  require not truly_reaches(scale, done, level), truly_reaches(scale, done + [next], level)

  claim is_first_reached_at(scale, done + [next] + rest, level, next.at)

  prove every at: Moment {
    truly_reaches(scale, until(done + [next] + rest, at), level) == (at >= next.at)
  } by {
    if at >= next.at {
      prove until(done + [next] + rest, at) == done + [next] + until(rest, at)
      more_reach_as_far(scale, done + [next], until(rest, at), level)
    } else {
      prove until(done + [next] + rest, at) == until(done, at)
      as_much_reaches_as_far(scale, done, until(done, at), level)
    }
  }
}

// An increment that's no earlier than a level's date doesn't move it.
proof fn later_ones_keep_the_date<K: Key>(
  scale: Scale,
  history: [Increment<K>],
  next: Increment<K>,
  level: Int,
  date: Moment?,
) {
  require is_first_reached_at(scale, history, level, date), next.amount >= 0
  require if date is some(first) { first <= next.at }

  claim is_first_reached_at(scale, history + [next], level, date)

  if date is some(first) {
    prove every at: Moment {
      truly_reaches(scale, until(history + [next], at), level) == (at >= first)
    } by {
      if at >= next.at { more_reach_as_far(scale, until(history, at), [next], level) }
    }
  }
}

// A date doesn't depend on the order in which the increments came.
proof fn order_keeps_the_date<K: Key>(
  scale: Scale,
  history: [Increment<K>],
  reordered: [Increment<K>],
  level: Int,
  first: Moment,
) {
  require is_permutation(history, reordered), is_first_reached_at(scale, history, level, first)

  claim is_first_reached_at(scale, reordered, level, first)

  prove every at: Moment {
    truly_reaches(scale, until(reordered, at), level)
      == truly_reaches(scale, until(history, at), level)
  } by {
    // Reordering changes no key's total, so each list reaches as far as the other.
    as_much_reaches_as_far(scale, until(history, at), until(reordered, at), level)
    as_much_reaches_as_far(scale, until(reordered, at), until(history, at), level)
  }
}

// Whether `larger` gives each key of `smaller` at least as much.
spec fn gives_as_much<K: Key>(larger: [Increment<K>], smaller: [Increment<K>]) -> Bool {
  every increment in smaller {
    was_added(larger, increment.key)
      and true_total(larger, increment.key) >= true_total(smaller, increment.key)
  }
}

proof fn as_much_reaches_as_far<K: Key>(
  scale: Scale,
  larger: [Increment<K>],
  smaller: [Increment<K>],
  level: Int,
) {
  require gives_as_much(larger, smaller)

  claim if truly_reaches(scale, smaller, level) { truly_reaches(scale, larger, level) }
}
