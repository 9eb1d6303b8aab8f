// An approximate level of keyed increments, in little memory. When it has too many keys, it forgets
// the half with the lowest totals. A key that comes back starts again from 0, so no total is ever
// too high, and nor is the level.

part proofs/keyed_sketch

import ./dates { Dates, is_dated_by_add, is_dated_by_merge, is_latest }
import ./increments {
  Increment, has_few_keys, has_true_totals, is_reached_by, is_within, more_reach_as_far, times_of,
  true_total, true_totals_reach_as_far, truly_reaches, until,
}
import ./kept_totals { KeptTotals }
import ./levels { Goal, count_toward, goal_after, has_done, is_goal_for, is_level, reaches }
import ./overflow { Overflow }
import ./scale { DifferentScales, Positive, Scale }
import ./totals { NegativeIncrement, crosses, goal_of, higher_totals_count_as_many }

// Keeps at most `capacity` keys, or twice its level if that's more. It's exact until it has seen
// more keys than that.
pub type KeyedSketch<K: Key + Copy + Owned> {
  pub readonly capacity: Positive,
  kept: KeptTotals<K>,
  dates: Dates,
}
  claim @kept.totals.size <= max(@capacity, 2 * @kept.ladder.level)
  claim @dates.level == @kept.ladder.level and @dates.times == times_of(@kept.history)
  claim is_reached_by(@kept.scale, @kept.history, @kept.ladder.level, @dates.reached_at)

pub fn KeyedSketch.new(
  scale: Scale = Scale.standard(),
  capacity: Positive = 10_000,
) -> KeyedSketch<K> {
  claim result.kept.history.is_empty()
    and identical(result.scale(), scale)
    and result.capacity == capacity
    and not result.has_forgotten()

  KeyedSketch { capacity, kept: KeptTotals<K>.new(scale), dates: Dates.new() }
}

pub fn KeyedSketch.scale(self) -> Scale { @kept.scale }

// Adds to a key's total, at the time `at`.
pub fn KeyedSketch.add(edit self, key: K, amount: Int, at: Moment)
    fails NegativeIncrement | Overflow {
  claim if amount >= 0 and true_total(old @kept.history, key) + amount <= Int.max_value() {
    succeeds
  }

  claim if fails {
    identical(self, old self)
  } else {
    @kept.history == old @kept.history + [Increment { key, amount, at }]
      and is_dated_by_add(old @dates, @dates)
  }

  claim @level() >= (old self).level()
    and identical(@scale(), (old self).scale())
    and @capacity == old @capacity
  claim if (old @kept).is_exact() and has_few_keys(@kept.history, @capacity) { @kept.is_exact() }
  claim @has_forgotten() == ((old self).has_forgotten() or not @kept.is_exact())

  claim if succeeds {
    every some_key: K {
      @keeps_or_forgets(
        some_key,
        (old self).total(some_key) + if some_key == key { amount } else { 0 },
      )
    }
  }

  // Forgetting never undoes a step toward the goal.
  claim if succeeds and (old self).next() is some(goal) {
    has_done(goal, Int(crosses(old @kept.totals, key, amount, goal.threshold)), @level(), @next())
  }

  // Nor toward that of any higher level.
  claim every higher: Positive {
    if succeeds and higher > @level() and @scale().exact_threshold(higher) is some(threshold) {
      count_toward(@scale(), @kept.totals.values(), higher)
        == count_toward(@scale(), (old @kept.totals).values(), higher)
          + Int(crosses(old @kept.totals, key, amount, threshold))
    }
  }

  if amount < 0 { fail NegativeIncrement { amount } }
  @kept.add(key, amount, at)
  @kept.trim(@capacity)
  @dates.record(@kept.ladder.level, at)
  proof an_add_is_dated_safely(old self, Increment { key, amount, at }, @kept, @dates)
}

// Adds the totals that `other` has kept. This sketch's capacity applies to the result.
pub fn KeyedSketch.merge(edit self, other: KeyedSketch<K>) fails DifferentScales | Overflow {
  spec fits = every key: K {
    true_total(old @kept.history + other.kept.history, key) <= Int.max_value()
  }

  claim if (old self).scale() != other.scale() { fails } else if fits { succeeds }
  claim if fails {
    identical(self, old self)
  } else {
    @kept.history == old @kept.history + other.kept.history
      and is_dated_by_merge(old @dates, other.dates, @dates)
  }

  claim if (old @kept).is_exact()
      and other.kept.is_exact()
      and has_few_keys(@kept.history, @capacity) {
    @kept.is_exact()
  }

  claim if succeeds {
    @has_forgotten()
      == ((old self).has_forgotten() or other.has_forgotten() or not @kept.is_exact())
  }

  claim if succeeds {
    every key: K {
      @keeps_or_forgets(key, (old self).total(key) + other.total(key))
    }
  }

  claim if succeeds { @level() >= max((old self).level(), other.level()) }
  claim identical(@scale(), (old self).scale()) and @capacity == old @capacity

  if @kept.scale != other.kept.scale { fail DifferentScales {} }
  @kept.merge(other.kept)
  @kept.trim(@capacity)
  @dates.merge(other.dates, @kept.ladder.level)
  proof no_history_leaves_no_totals(other.kept.totals, other.kept.history)
  proof a_merge_is_dated_safely(old self, other, @kept, @dates)
}

// Returns whether this sketch, or one that was merged into it, has ever forgotten a key, even one
// with a total of 0. Until then its level, totals and goals are exact.
pub fn KeyedSketch.has_forgotten(self) -> Bool {
  claim result == @kept.has_forgotten and (result or @kept.is_exact())

  @kept.has_forgotten
}

// Returns what a key has been given since the sketch last forgot it, which is what counts toward
// the level and the goal.
pub fn KeyedSketch.total(self, key: K) -> Int {
  claim result == if @kept.totals.has(key) { @kept.totals[key] } else { 0 }
  claim result <= true_total(@kept.history, key)
  claim if @kept.is_exact() {
    result == min(true_total(@kept.history, key), Int.max_value())
  }

  @kept.totals.get(key) else 0
}

pub fn KeyedSketch.level(self) -> Int {
  // It's the exact level of the totals that were kept, and the true totals reach it too.
  claim is_level(@scale(), @kept.totals.values(), result)
  claim truly_reaches(@scale(), @kept.history, result)

  proof true_totals_reach_as_far(@scale(), @kept.history, @kept.totals, @kept.ladder.level)
  @kept.ladder.level
}

// Returns a time by which the level had certainly been reached, or none at level 0.
pub fn KeyedSketch.reached_at(self) -> Moment? {
  claim result == @dates.reached_at and (result is none) == (@level() == 0)
  claim is_reached_by(@scale(), @kept.history, @level(), result)
  claim if result is some(date) {
    any increment in @kept.history { increment.at == date }
  }

  @dates.reached_at
}

// Returns what the sketch needs to show the next level, or none at the top of the scale. It goes by
// `total`, so a key that was forgotten has to reach the threshold again. The exact level may need
// less.
pub fn KeyedSketch.next(self) -> Goal? {
  // `goal_for` claims to give this same goal, so what it claims of the real totals holds here too.
  claim is_goal_for(@scale(), @kept.totals.values(), @level() + 1, result)

  goal_after(@kept.scale, @kept.ladder.level, @kept.ladder.ahead)
}

// Returns what the sketch needs to show any level, or none below level 1 or past the top of the
// scale. Like `next`, it goes by `total`. It looks at every key that was kept.
pub fn KeyedSketch.goal_for(self, level: Int) -> Goal? {
  claim is_goal_for(@scale(), @kept.totals.values(), level, result)
  claim if result is some(goal) { (goal.missing == 0) == (level <= @level()) }
  claim if level == @level() + 1 { result == @next() }

  // Whatever was forgotten, the real totals lack no more than it says.
  claim if result is some(goal) {
    every totals: Map<K, Int> {
      if has_true_totals(totals, @kept.history) {
        count_toward(@scale(), totals.values(), level) + goal.missing >= level
      }
    }
  }

  proof true_totals_count_as_many(@kept, level)
  goal_of(@kept.scale, @kept.totals, level)
}

// Whether a key has this total, or was forgotten. That takes being short of the next level, and
// being crowded out by half the capacity, none of them with a lower total.
spec fn KeyedSketch.keeps_or_forgets(self, key: K, total: Int) -> Bool {
  @total(key) == total
    or (@total(key) == 0
      and not @scale().meets(total, @level() + 1)
      and @kept.totals.size >= @capacity / 2
      and every _, other in @kept.totals { other >= total })
}
