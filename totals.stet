// A total for each key, with the ladder that counts them. Both keyed trackers keep these.

part proofs/totals

import ./ladder { Ladder }
import ./levels { Goal, count_toward, goal_after, has_done, reaches }
import ./overflow { Overflow }
import ./scale { Positive, Scale }

// An increment can't be negative, since a level never falls.
pub data NegativeIncrement { amount: Int }

pub NegativeIncrement is Shown {
  fn text(self) -> Text { "the increment {@amount} is negative" }
}

// Whether the totals reach the ladder's level, and it counts each one that's above that.
pub spec fn is_counted<K: Key>(scale: Scale, totals: Map<K, Int>, ladder: Ladder) -> Bool {
  (every _, total in totals { total >= 0 })
    and reaches(scale, totals.values(), ladder.level)
    and every higher: Positive {
      if higher > ladder.level {
        ladder.at_least(higher) == count_toward(scale, totals.values(), higher)
      }
    }
}

// How many of the totals have reached a threshold.
pub spec fn count_reaching<K: Key>(totals: Map<K, Int>, threshold: Int) -> Int {
  totals.values().count(total => total >= threshold)
}

// Whether `larger` has every key of `smaller`, with a total that's at least as high.
pub spec fn covers<K: Key>(larger: Map<K, Int>, smaller: Map<K, Int>) -> Bool {
  every key, total in smaller { larger.get(key) is some(more) and more >= total }
}

// Returns what the totals lack for any level, or none below level 1 or past the top of the scale.
pub fn goal_of<K: Key>(scale: Scale, totals: Map<K, Int>, level: Int) -> Goal? {
  threshold = try scale.threshold(level)
  counted = totals.count((_, total) => total >= threshold)
  Goal { level, threshold, missing: max(level - counted, 0) }
}

// Whether an increment brings a key to a threshold that it hadn't reached.
pub spec fn crosses<K: Key>(totals: Map<K, Int>, key: K, amount: Int, threshold: Int) -> Bool {
  if totals.get(key) is some(total) {
    total < threshold <= total + amount
  } else {
    threshold <= amount
  }
}

// Whether each key of `before` is where it was, and any new ones come after them.
pub spec fn keeps_positions<K: Key>(totals: Map<K, Int>, before: Map<K, Int>) -> Bool {
  totals.size >= before.size and every key: K {
    if before.has(key) {
      totals.position(key) == before.position(key)
    } else if totals.position(key) is some(position) {
      position >= before.size
    }
  }
}

// Adds to a key's total, and returns the key's position. A new key starts at 0.
pub fn credit<K: Key + Copy + Owned>(
  scale: Scale,
  edit totals: Map<K, Int>,
  edit ladder: Ladder,
  key: K,
  amount: Int,
) -> ignorable Int fails Overflow {
  require amount >= 0
  proved require is_counted(scale, totals, ladder)

  spec sum = ((old totals).get(key) else 0) + amount

  claim fails == (sum > Int.max_value())
  claim if fails {
    identical(totals, old totals) and identical(ladder, old ladder)
  } else {
    totals.get(key) == sum
  }

  claim every other: K { other == key or totals.get(other) == (old totals).get(other) }
  claim if succeeds { totals.position(key) == result }
  claim keeps_positions(totals, old totals)

  claim is_counted(scale, totals, ladder) and ladder.level >= old ladder.level
  claim every level: Positive {
    if succeeds and scale.exact_threshold(level) is some(threshold) {
      count_toward(scale, totals.values(), level)
        == count_toward(scale, (old totals).values(), level)
          + Int(crosses(old totals, key, amount, threshold))
    }
  }

  claim if succeeds and goal_after(scale, old ladder.level, old ladder.ahead) is some(goal) {
    has_done(
      goal,
      Int(crosses(old totals, key, amount, goal.threshold)),
      ladder.level,
      goal_after(scale, ladder.level, ladder.ahead),
    )
  }

  if totals.position(key) is some(position) {
    edit total = totals.value_at(position)
    before = total
    total = before.checked_add(amount) else fail Overflow {}
    ladder.lift(scale.rank(before), scale.rank(total))
    position
  } else {
    totals.set(key, amount)
    ladder.lift(0, scale.rank(amount))
    totals.size - 1
  }
}

// Whether `sums` has just the keys of both, each with the sum of its totals.
pub spec fn is_sum<K: Key>(sums: Map<K, Int>, ours: Map<K, Int>, theirs: Map<K, Int>) -> Bool {
  every key: K {
    sums.has(key) == (ours.has(key) or theirs.has(key))
      and (sums.get(key) else 0) == (ours.get(key) else 0) + (theirs.get(key) else 0)
  }
}

// Adds each of `more` to the same key's total.
pub fn credit_all<K: Key + Copy + Owned>(
  scale: Scale,
  edit totals: Map<K, Int>,
  edit ladder: Ladder,
  more: Map<K, Int>,
) fails Overflow {
  proved require is_counted(scale, totals, ladder) and every _, amount in more { amount >= 0 }

  claim fails
    == any key, amount in more { ((old totals).get(key) else 0) + amount > Int.max_value() }
  claim if fails {
    identical(totals, old totals) and identical(ladder, old ladder)
  } else {
    is_sum(totals, old totals, more)
  }

  claim is_counted(scale, totals, ladder) and ladder.level >= old ladder.level
  claim every level: Positive {
    if succeeds and reaches(scale, more.values(), level) { ladder.level >= level }
  }

  claim if more.is_empty() { ladder.level == old ladder.level }
  claim keeps_positions(totals, old totals)

  // Every sum is checked first, so that a refusal changes nothing.
  if more.any((key, amount) => (totals.get(key) else 0).checked_add(amount) is none) {
    fail Overflow {}
  }

  for key, amount in more {
    // Each credit keeps these three. They're stated so that no importer's release has to find them.
    invariant is_counted(scale, totals, ladder) and ladder.level >= old ladder.level
    invariant keeps_positions(totals, old totals)
    invariant if more.is_empty() { ladder.level == old ladder.level }
    invariant every some_key: K {
      totals.get(some_key)
        == if more.has(some_key) and not _rest.has(some_key) {
          some(((old totals).get(some_key) else 0) + more[some_key])
        } else {
          (old totals).get(some_key)
        }
    }

    credit(scale, edit totals, edit ladder, key, amount)
  }

  proof ladder.ahead_is_the_most()
  prove every level: Positive {
    if reaches(scale, more.values(), level) { ladder.level >= level }
  } by {
    higher_totals_count_as_many(scale, totals, more, level)
  }
}
