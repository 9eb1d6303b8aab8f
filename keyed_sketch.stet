// An approximate level of keyed increments, in little memory. When it has too many keys, it forgets
// the half with the lowest totals. A key that comes back starts again from 0, so no total is ever
// too high, and nor is the level.

import sorted
import ./levels { Goal, Overflow, covers, higher_totals_reach_as_far, is_level, reaches }
import ./scale { DifferentScales, Positive, Scale }
import ./tallies { NegativeIncrement, Tallies }

spec data Increment<K: Key> { key: K, amount: Int }

// Keeps at most `capacity` keys, or twice its level if that's more. It's exact until it has seen
// more keys than that.
pub type KeyedSketch<K: Key + Copy + Owned> {
  pub readonly capacity: Positive,
  tallies: Tallies<K>,
  // Every increment that was ever added. Only proofs have this list.
  seen: ProofOnly<List<Increment<K>>>,
}
  claim every increment in @seen { increment.amount >= 0 }
  claim every key, total in @tallies.totals {
    was_added(@seen, key) and total <= true_total(@seen, key)
  }

pub fn KeyedSketch.new(
  scale: Scale = Scale.standard(),
  capacity: Positive = 10_000,
) -> KeyedSketch<K> {
  claim result.seen.is_empty() and identical(result.scale(), scale)

  KeyedSketch { capacity, tallies: Tallies<K>.new(scale), seen: proof_only([]) }
}

pub fn KeyedSketch.scale(self) -> Scale { @tallies.scale }

// Adds to a key's total, at the time `at`.
pub fn KeyedSketch.add(edit self, key: K, amount: Int, at: Moment)
    fails NegativeIncrement | Overflow {
  claim if amount >= 0 and true_total(old @seen, key) + amount <= Int.max_value() { succeeds }
  claim if fails {
    identical(self, old self)
  } else {
    @seen == old @seen + [Increment { key, amount }]
  }

  claim @level() >= (old self).level() and identical(@scale(), (old self).scale())

  @tallies.add(key, amount, at)
  trim(edit @tallies, @capacity)
  @seen = proof_only(@seen + [Increment { key, amount }])
}

// Adds the totals that `other` has kept. This sketch's capacity applies to the result.
pub fn KeyedSketch.merge(edit self, other: KeyedSketch<K>) fails DifferentScales | Overflow {
  spec fits = every key: K { true_total(old @seen + other.seen, key) <= Int.max_value() }

  claim if (old self).scale() != other.scale() { fails } else if fits { succeeds }
  claim if fails { identical(self, old self) } else { @seen == old @seen + other.seen }
  claim if succeeds { @level() >= max((old self).level(), other.level()) }
  claim identical(@scale(), (old self).scale())

  @tallies.merge(other.tallies)
  trim(edit @tallies, @capacity)
  @seen = proof_only(@seen + other.seen)
}

pub fn KeyedSketch.level(self) -> Int {
  // It's the exact level of the totals that were kept, and the true totals reach it too.
  claim is_level(@scale(), @tallies.totals.values(), result)
  claim every totals: Map<K, Int> {
    if are_true_totals(@seen, totals) { reaches(@scale(), totals.values(), result) }
  }

  prove every totals: Map<K, Int> {
    if are_true_totals(@seen, totals) { reaches(@scale(), totals.values(), @tallies.level()) }
  } by {
    higher_totals_reach_as_far(@scale(), totals, @tallies.totals, @tallies.level())
  }

  @tallies.level()
}

// Returns a time by which the level had certainly been reached, or none at level 0.
pub fn KeyedSketch.reached_at(self) -> Moment? { @tallies.reached_at() }

// Returns what the sketch needs to show the next level, or none at the top of the scale. The exact
// level may need less.
pub fn KeyedSketch.next(self) -> Goal? { @tallies.next() }

// If there are too many keys, forgets at least half of them.
fn trim<K: Key + Copy + Owned>(edit tallies: Tallies<K>, capacity: Positive) {
  claim covers(old tallies.totals, tallies.totals)
  claim tallies.level() == (old tallies).level() and identical(tallies.scale, old tallies.scale)

  limit = max(capacity, 2 * tallies.level())
  if tallies.totals.size <= limit { return }
  var totals = tallies.totals.values()
  sorted.select_nth(edit totals, limit / 2, (a, b) => a > b)
  tallies.forget(totals[limit / 2])
}

spec fn was_added<K: Key>(seen: [Increment<K>], key: K) -> Bool {
  any increment in seen { increment.key == key }
}

spec fn true_total<K: Key>(seen: [Increment<K>], key: K) -> Int {
  seen.sum(increment => if increment.key == key { increment.amount } else { 0 })
}

// Whether these are the totals that an exact tally of the increments would have.
spec fn are_true_totals<K: Key>(seen: [Increment<K>], totals: Map<K, Int>) -> Bool {
  every increment in seen { totals.get(increment.key) == true_total(seen, increment.key) }
}
