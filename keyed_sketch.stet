// An approximate level of keyed increments, in little memory. When it has too many keys, it forgets
// the half with the lowest totals. A key that comes back starts again from 0, so no total is ever
// too high, and nor is the level.

import random { Rng }
import ./dates { is_dated_by_add, is_dated_by_merge }
import ./increments {
  Increment, few_keys_make_few_totals, has_few_keys, has_true_totals, is_reached_by, true_total,
  true_totals_reach_as_far, truly_reaches,
}
import ./levels {
  Goal, Overflow, count_toward, has_done, higher_totals_count_as_many, is_goal, is_level,
}
import ./scale { DifferentScales, Positive, Scale }
import ./tallies { NegativeIncrement, Tallies, crosses }

// Keeps at most `capacity` keys, or twice its level if that's more. It's exact until it has seen
// more keys than that.
pub type KeyedSketch<K: Key + Copy + Owned> {
  pub readonly capacity: Positive,
  tallies: Tallies<K>,
  // Breaks ties. Its seed is fixed, so the same calls always give the same answers.
  lots: Rng,
}
  claim @tallies.totals.size <= max(@capacity, 2 * @tallies.level())

pub fn KeyedSketch.new(
  scale: Scale = Scale.standard(),
  capacity: Positive = 10_000,
) -> KeyedSketch<K> {
  claim result.tallies.history.is_empty()
    and identical(result.scale(), scale)
    and result.capacity == capacity

  KeyedSketch { capacity, tallies: Tallies<K>.new(scale), lots: random.new(0) }
}

pub fn KeyedSketch.scale(self) -> Scale { @tallies.scale }

// Adds to a key's total, at the time `at`.
pub fn KeyedSketch.add(edit self, key: K, amount: Int, at: Moment)
    fails NegativeIncrement | Overflow {
  claim if amount >= 0 and true_total(old @tallies.history, key) + amount <= Int.max_value() {
    succeeds
  }

  claim if fails {
    identical(self, old self)
  } else {
    @tallies.history == old @tallies.history + [Increment { key, amount, at }]
      and is_dated_by_add(old @tallies.dates, @tallies.dates)
  }

  claim @level() >= (old self).level()
    and identical(@scale(), (old self).scale())
    and @capacity == old @capacity
  claim if (old @tallies).is_exact() and has_few_keys(@tallies.history, @capacity) {
    @tallies.is_exact()
  }

  claim if succeeds {
    every some_key: K {
      @keeps_or_forgets(
        some_key,
        (old self).total(some_key) + if some_key == key { amount } else { 0 },
      )
    }
  }

  // Forgetting never undoes a step toward the goal.
  claim if succeeds and (old self).next() is some(goal) {
    has_done(
      goal,
      Int(crosses(old @tallies.totals, key, amount, goal.threshold)),
      @level(),
      @next(),
    )
  }

  @tallies.add(key, amount, at)
  proof few_keys_make_few_totals(@tallies.history, @tallies.totals, @capacity)
  trim(edit @tallies, @capacity, edit @lots)
}

// Adds the totals that `other` has kept. This sketch's capacity applies to the result.
pub fn KeyedSketch.merge(edit self, other: KeyedSketch<K>) fails DifferentScales | Overflow {
  spec fits = every key: K {
    true_total(old @tallies.history + other.tallies.history, key) <= Int.max_value()
  }

  claim if (old self).scale() != other.scale() { fails } else if fits { succeeds }
  claim if fails {
    identical(self, old self)
  } else {
    @tallies.history == old @tallies.history + other.tallies.history
      and is_dated_by_merge(old @tallies.dates, other.tallies.dates, @tallies.dates)
  }

  claim if (old @tallies).is_exact()
      and other.tallies.is_exact()
      and has_few_keys(@tallies.history, @capacity) {
    @tallies.is_exact()
  }

  claim if succeeds {
    every key: K {
      @keeps_or_forgets(key, (old self).total(key) + other.total(key))
    }
  }

  claim if succeeds { @level() >= max((old self).level(), other.level()) }
  claim identical(@scale(), (old self).scale()) and @capacity == old @capacity

  @tallies.merge(other.tallies)
  proof few_keys_make_few_totals(@tallies.history, @tallies.totals, @capacity)
  trim(edit @tallies, @capacity, edit @lots)
}

// Returns what a key has been given since the sketch last forgot it, which is what counts toward
// the level and the goal.
pub fn KeyedSketch.total(self, key: K) -> Int {
  claim result == @tallies.total(key) and result <= true_total(@tallies.history, key)
  claim if @tallies.is_exact() {
    result == min(true_total(@tallies.history, key), Int.max_value())
  }

  @tallies.total(key)
}

pub fn KeyedSketch.level(self) -> Int {
  // It's the exact level of the totals that were kept, and the true totals reach it too.
  claim is_level(@scale(), @tallies.totals.values(), result)
  claim truly_reaches(@scale(), @tallies.history, result)

  proof true_totals_reach_as_far(@scale(), @tallies.history, @tallies.totals, @tallies.level())
  @tallies.level()
}

// Returns a time by which the level had certainly been reached, or none at level 0.
pub fn KeyedSketch.reached_at(self) -> Moment? {
  claim result == @tallies.dates.reached_at and (result is none) == (@level() == 0)
  claim is_reached_by(@scale(), @tallies.history, @level(), result)
  claim if result is some(date) {
    any increment in @tallies.history { increment.at == date }
  }

  @tallies.reached_at()
}

// Returns what the sketch needs to show the next level, or none at the top of the scale. It goes by
// `total`, so a key that was forgotten has to reach the threshold again. The exact level may need
// less.
pub fn KeyedSketch.next(self) -> Goal? {
  claim is_goal(@scale(), @tallies.totals.values(), @level(), result)

  // Whatever was forgotten, the goal is enough for the real level.
  claim if result is some(goal) {
    every totals: Map<K, Int> {
      if has_true_totals(totals, @tallies.history) {
        count_toward(@scale(), totals.values(), goal.level) + goal.missing >= goal.level
      }
    }
  }

  prove every totals: Map<K, Int> {
    if has_true_totals(totals, @tallies.history) {
      count_toward(@scale(), totals.values(), @level() + 1)
        >= count_toward(@scale(), @tallies.totals.values(), @level() + 1)
    }
  } by {
    higher_totals_count_as_many(@scale(), totals, @tallies.totals, @level() + 1)
  }

  @tallies.next()
}

// Whether a key has this total, or was forgotten. That takes being short of the next level, and
// being crowded out by half the capacity, none of them with a lower total.
spec fn KeyedSketch.keeps_or_forgets(self, key: K, total: Int) -> Bool {
  @total(key) == total
    or (@total(key) == 0
      and not @scale().meets(total, @level() + 1)
      and @tallies.totals.size >= @capacity / 2
      and every _, kept in @tallies.totals { kept >= total })
}

// If there are more keys than the limit, keeps half as many as it allows.
fn trim<K: Key + Copy + Owned>(edit tallies: Tallies<K>, capacity: Positive, edit lots: Rng) {
  limit = max(capacity, 2 * tallies.level())
  if tallies.totals.size > limit { tallies.keep_highest(limit / 2, edit lots) }
}
