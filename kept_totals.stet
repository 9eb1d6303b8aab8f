// The totals that a keyed sketch has kept, and how it forgets some.

part proofs/kept_totals

import random { Rng }
import ./highest { are_highest, highest }
import ./increments {
  Increment, has_few_keys, has_true_totals, is_within, totals_follow_an_increment,
  true_totals_add_up,
}
import ./ladder { Ladder }
import ./levels { count_toward }
import ./overflow { Overflow }
import ./scale { Positive, Scale }
import ./totals { count_reaching, credit, credit_all, is_counted }

// Between adding and trimming, a sketch may be over its limit on keys. A value can't be passed to a
// helper while it breaks its type's claims, so those steps work on this type, which has no limit.
pub type KeptTotals<K: Key + Copy + Owned> {
  pub readonly scale: Scale,
  pub readonly totals: Map<K, Int>,
  pub readonly ladder: Ladder,
  pub readonly has_forgotten: Bool,
  // Breaks ties. Its seed is fixed, so the same calls always give the same answers.
  lots: Rng,
  // Every increment that was ever accepted. Only proofs have this list.
  pub readonly history: ProofOnly<List<Increment<K>>>,
}
  claim is_counted(@scale, @totals, @ladder)
  claim (every increment in @history { increment.amount >= 0 }) and is_within(@totals, @history)
  claim @has_forgotten or has_true_totals(@totals, @history)

// Whether it has the true total of every key that was ever added. That ends when it's trimmed, or
// when it merges in totals that were.
pub spec fn KeptTotals.is_exact(self) -> Bool { has_true_totals(@totals, @history) }

pub fn KeptTotals.new(scale: Scale) -> KeptTotals<K> {
  KeptTotals {
    scale,
    totals: Map(),
    ladder: Ladder.new(),
    has_forgotten: false,
    lots: random.new(0),
    history: proof_only([]),
  }
}

pub fn KeptTotals.add(edit self, key: K, amount: Int, at: Moment) fails Overflow {
  require amount >= 0

  credit(@scale, edit @totals, edit @ladder, key, amount)
  proof totals_follow_an_increment(old @totals, @history, Increment { key, amount, at }, @totals)
  @history = proof_only(@history + [Increment { key, amount, at }])
}

pub fn KeptTotals.merge(edit self, other: KeptTotals<K>) fails Overflow {
  credit_all(@scale, edit @totals, edit @ladder, other.totals)
  if other.has_forgotten { @has_forgotten = true }
  proof true_totals_add_up(old @totals, @history, other.totals, other.history, @totals)
  @history = proof_only(@history + other.history)
}

// The limit is `capacity` keys, or twice the level if that's more. If there are more, it keeps the
// highest totals, half as many as the limit allows. That's enough to hold up the level, and for
// every key that counts toward the next.
pub fn KeptTotals.trim(edit self, capacity: Positive) {
  spec is_over = old @totals.size > max(capacity, 2 * old @ladder.level)

  claim identical(@scale, old @scale) and identical(@ladder, old @ladder)
  claim identical(@history, old @history)
  claim @has_forgotten == (old @has_forgotten or is_over)
  claim if is_over {
    @totals.size == max(capacity, 2 * @ladder.level) / 2 and not @is_exact()
  } else {
    identical(@totals, old @totals)
  }

  claim if has_few_keys(@history, capacity) { not is_over }
  claim are_highest(@totals, old @totals)

  // It forgets nothing that counts toward a higher level.
  claim every key, total in old @totals {
    @totals.has(key) or not @scale.meets(total, @ladder.level + 1)
  }

  claim every higher: Positive {
    if higher > @ladder.level {
      count_toward(@scale, @totals.values(), higher)
        == count_toward(@scale, (old @totals).values(), higher)
    }
  }

  proof few_keys_make_few_totals(@history, @totals, capacity)
  limit = max(capacity, 2 * @ladder.level)
  if @totals.size <= limit { return }

  // The Map is a new one, so it has no spare room from a large merge.
  kept = highest(@totals, limit / 2, edit @lots)
  proof the_highest_hold_up_the_ladder(@scale, kept, @totals, @ladder)
  proof forgetting_shows(kept, @totals, @history)
  @totals = kept
  @has_forgotten = true
}
