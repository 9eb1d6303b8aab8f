// An approximate level of keyed increments, in little memory. When it has too many keys, it forgets
// the half with the lowest totals. A key that comes back starts again from 0, so no total is ever
// too high, and nor is the level.

part proofs/keyed_sketch

import random { Rng }
import ./dates { Dates, is_dated_by_add, is_dated_by_merge, is_latest }
import ./highest { are_highest, highest }
import ./increments {
  Increment, has_few_keys, has_true_totals, is_reached_by, is_within, more_reach_as_far,
  no_history_leaves_no_totals, times_of, totals_follow_an_increment, true_total, true_totals_add_up,
  true_totals_reach_as_far, truly_reaches, until,
}
import ./ladder { Ladder }
import ./levels { Goal, count_toward, goal_after, has_done, is_goal_for, is_level, reaches }
import ./overflow { Overflow }
import ./scale { DifferentScales, Positive, Scale }
import ./totals {
  NegativeIncrement, count_reaching, credit, credit_all, crosses, goal_of,
  higher_totals_count_as_many, is_counted,
}

// Keeps at most `capacity` keys, or twice its level if that's more. It's exact until it has seen
// more keys than that.
pub type KeyedSketch<K: Key + Copy + Owned> {
  pub readonly capacity: Positive,
  scale: Scale,
  totals: Map<K, Int>,
  ladder: Ladder,
  dates: Dates,
  has_forgotten: Bool,
  // Breaks ties. Its seed is fixed, so the same calls always give the same answers.
  lots: Rng,
  // Every increment that was ever accepted. Only proofs have this list.
  history: ProofOnly<List<Increment<K>>>,
}
  claim @totals.size <= max(@capacity, 2 * @ladder.level)
  claim is_counted(@scale, @totals, @ladder)
  claim (every increment in @history { increment.amount >= 0 }) and is_within(@totals, @history)
  claim @dates.level == @ladder.level and @dates.times == times_of(@history)
  claim is_reached_by(@scale, @history, @ladder.level, @dates.reached_at)
  claim @has_forgotten or has_true_totals(@totals, @history)

// Whether it has the true total of every key that was ever added. Only `trim` changes that.
spec fn KeyedSketch.is_exact(self) -> Bool { has_true_totals(@totals, @history) }

pub fn KeyedSketch.new(
  scale: Scale = Scale.standard(),
  capacity: Positive = 10_000,
) -> KeyedSketch<K> {
  claim result.history.is_empty()
    and identical(result.scale(), scale)
    and result.capacity == capacity
    and not result.has_forgotten()

  KeyedSketch {
    capacity,
    scale,
    totals: Map(),
    ladder: Ladder.new(),
    dates: Dates.new(),
    has_forgotten: false,
    lots: random.new(0),
    history: proof_only([]),
  }
}

pub fn KeyedSketch.scale(self) -> Scale { @scale }

// Adds to a key's total, at the time `at`.
pub fn KeyedSketch.add(edit self, key: K, amount: Int, at: Moment)
    fails NegativeIncrement | Overflow {
  claim if amount >= 0 and true_total(old @history, key) + amount <= Int.max_value() { succeeds }

  claim if fails {
    identical(self, old self)
  } else {
    @history == old @history + [Increment { key, amount, at }]
      and is_dated_by_add(old @dates, @dates)
  }

  claim @level() >= (old self).level()
    and identical(@scale(), (old self).scale())
    and @capacity == old @capacity
  claim if (old self).is_exact() and has_few_keys(@history, @capacity) { @is_exact() }
  claim @has_forgotten() == ((old self).has_forgotten() or not @is_exact())

  claim if succeeds {
    every some_key: K {
      @keeps_or_forgets(
        some_key,
        (old self).total(some_key) + if some_key == key { amount } else { 0 },
      )
    }
  }

  // Forgetting never undoes a step toward the goal.
  claim if succeeds and (old self).next() is some(goal) {
    has_done(goal, Int(crosses(old @totals, key, amount, goal.threshold)), @level(), @next())
  }

  // Nor toward that of any higher level.
  claim every higher: Positive {
    if succeeds and higher > @level() and @scale().exact_threshold(higher) is some(threshold) {
      count_toward(@scale(), @totals.values(), higher)
        == count_toward(@scale(), (old @totals).values(), higher)
          + Int(crosses(old @totals, key, amount, threshold))
    }
  }

  if amount < 0 { fail NegativeIncrement { amount } }
  credit(@scale, edit @totals, edit @ladder, key, amount)
  proof totals_follow_an_increment(old @totals, @history, Increment { key, amount, at }, @totals)
  proof stays_reached(
    @scale,
    @history,
    [Increment { key, amount, at }],
    @dates.level,
    @dates.reached_at,
  )
  @dates.record(@ladder.level, at)
  @history = proof_only(@history + [Increment { key, amount, at }])
  proof reached_by_the_latest(@scale, @history, @totals, @ladder.level, @dates.reached_at)
  proof few_keys_make_few_totals(@history, @totals, @capacity)
  spec untrimmed = @totals
  if trim(@scale, edit @totals, @ladder, @capacity, edit @lots) { @has_forgotten = true }
  proof forgetting_shows(@totals, untrimmed, @history)
}

// Adds the totals that `other` has kept. This sketch's capacity applies to the result.
pub fn KeyedSketch.merge(edit self, other: KeyedSketch<K>) fails DifferentScales | Overflow {
  spec fits = every key: K {
    true_total(old @history + other.history, key) <= Int.max_value()
  }

  claim if (old self).scale() != other.scale() { fails } else if fits { succeeds }
  claim if fails {
    identical(self, old self)
  } else {
    @history == old @history + other.history and is_dated_by_merge(old @dates, other.dates, @dates)
  }

  claim if (old self).is_exact() and other.is_exact() and has_few_keys(@history, @capacity) {
    @is_exact()
  }

  claim if succeeds {
    @has_forgotten() == ((old self).has_forgotten() or other.has_forgotten() or not @is_exact())
  }

  claim if succeeds {
    every key: K {
      @keeps_or_forgets(key, (old self).total(key) + other.total(key))
    }
  }

  claim if succeeds { @level() >= max((old self).level(), other.level()) }
  claim identical(@scale(), (old self).scale()) and @capacity == old @capacity

  if @scale != other.scale { fail DifferentScales {} }

  credit_all(@scale, edit @totals, edit @ladder, other.totals)
  proof true_totals_add_up(old @totals, @history, other.totals, other.history, @totals)
  spec history = @history + other.history
  prove is_reached_by(@scale, history, @dates.level, @dates.reached_at) by {
    stays_reached(@scale, @history, other.history, @dates.level, @dates.reached_at)
  }

  prove is_reached_by(@scale, history, other.dates.level, other.dates.reached_at) by {
    stays_reached(other.scale, other.history, @history, other.dates.level, other.dates.reached_at)
  }

  proof no_history_leaves_no_totals(other.totals, other.history)
  @dates.merge(other.dates, @ladder.level)
  prove @dates.level == @ladder.level
  prove is_dated_by_merge(old @dates, other.dates, @dates)
  prove identical(@dates.times, times_of(history))
  proof reached_by_the_latest(@scale, history, @totals, @ladder.level, @dates.reached_at)
  @history = proof_only(history)
  proof few_keys_make_few_totals(@history, @totals, @capacity)
  if other.has_forgotten { @has_forgotten = true }
  spec untrimmed = @totals
  if trim(@scale, edit @totals, @ladder, @capacity, edit @lots) { @has_forgotten = true }
  proof forgetting_shows(@totals, untrimmed, @history)
}

// Returns whether this sketch, or one that was merged into it, has ever forgotten a key, even one
// with a total of 0. Until then its level, totals and goals are exact.
pub fn KeyedSketch.has_forgotten(self) -> Bool {
  claim result == @has_forgotten and (result or @is_exact())

  @has_forgotten
}

// Returns what a key has been given since the sketch last forgot it, which is what counts toward
// the level and the goal.
pub fn KeyedSketch.total(self, key: K) -> Int {
  claim result == if @totals.has(key) { @totals[key] } else { 0 }
  claim result <= true_total(@history, key)
  claim if @is_exact() { result == min(true_total(@history, key), Int.max_value()) }

  @totals.get(key) else 0
}

pub fn KeyedSketch.level(self) -> Int {
  // It's the exact level of the totals that were kept, and the true totals reach it too.
  claim is_level(@scale(), @totals.values(), result)
  claim truly_reaches(@scale(), @history, result)

  proof true_totals_reach_as_far(@scale(), @history, @totals, @ladder.level)
  @ladder.level
}

// Returns a time by which the level had certainly been reached, or none at level 0.
pub fn KeyedSketch.reached_at(self) -> Moment? {
  claim result == @dates.reached_at and (result is none) == (@level() == 0)
  claim is_reached_by(@scale(), @history, @level(), result)
  claim if result is some(date) {
    any increment in @history { increment.at == date }
  }

  @dates.reached_at
}

// Returns what the sketch needs to show the next level, or none at the top of the scale. It goes by
// `total`, so a key that was forgotten has to reach the threshold again. The exact level may need
// less.
pub fn KeyedSketch.next(self) -> Goal? {
  claim is_goal_for(@scale(), @totals.values(), @level() + 1, result)

  // Whatever was forgotten, the goal is enough for the real level.
  claim if result is some(goal) {
    every totals: Map<K, Int> {
      if has_true_totals(totals, @history) {
        count_toward(@scale(), totals.values(), goal.level) + goal.missing >= goal.level
      }
    }
  }

  prove every totals: Map<K, Int> {
    if has_true_totals(totals, @history) {
      count_toward(@scale(), totals.values(), @level() + 1)
        >= count_toward(@scale(), @totals.values(), @level() + 1)
    }
  } by {
    higher_totals_count_as_many(@scale(), totals, @totals, @level() + 1)
  }

  goal_after(@scale, @ladder.level, @ladder.ahead)
}

// Returns what the sketch needs to show any level, or none below level 1 or past the top of the
// scale. Like `next`, it goes by `total`. It looks at every key that was kept.
pub fn KeyedSketch.goal_for(self, level: Int) -> Goal? {
  claim is_goal_for(@scale(), @totals.values(), level, result)
  claim if result is some(goal) { (goal.missing == 0) == (level <= @level()) }
  claim if level == @level() + 1 { result == @next() }

  // Whatever was forgotten, the real totals lack no more than it says.
  claim if result is some(goal) {
    every totals: Map<K, Int> {
      if has_true_totals(totals, @history) {
        count_toward(@scale(), totals.values(), level) + goal.missing >= level
      }
    }
  }

  prove every totals: Map<K, Int> {
    if has_true_totals(totals, @history) {
      count_toward(@scale(), totals.values(), level)
        >= count_toward(@scale(), @totals.values(), level)
    }
  } by {
    higher_totals_count_as_many(@scale(), totals, @totals, level)
  }

  goal_of(@scale, @totals, level)
}

// Whether a key has this total, or was forgotten. That takes being short of the next level, and
// being crowded out by half the capacity, none of them with a lower total.
spec fn KeyedSketch.keeps_or_forgets(self, key: K, total: Int) -> Bool {
  @total(key) == total
    or (@total(key) == 0
      and not @scale().meets(total, @level() + 1)
      and @totals.size >= @capacity / 2
      and every _, kept in @totals { kept >= total })
}

// If there are more keys than the limit, keeps half as many as it allows. Returns whether it did.
fn trim<K: Key + Copy + Owned>(
  scale: Scale,
  edit totals: Map<K, Int>,
  ladder: Ladder,
  capacity: Positive,
  edit lots: Rng,
) -> Bool {
  proved require is_counted(scale, totals, ladder)

  claim if result { totals.size < old totals.size } else { identical(totals, old totals) }
  claim are_highest(totals, old totals) and (not result or totals.size >= capacity / 2)
  claim every key, total in old totals {
    totals.has(key) or not scale.meets(total, ladder.level + 1)
  }

  claim every higher: Positive {
    if higher > ladder.level {
      count_toward(scale, totals.values(), higher)
        == count_toward(scale, (old totals).values(), higher)
    }
  }

  limit = max(capacity, 2 * ladder.level)
  if totals.size <= limit { return false }
  keep_highest(scale, edit totals, ladder, limit / 2, edit lots)
  true
}

// Forgets all but the `count` highest totals. That's enough to hold up the level, and for every key
// that counts toward the next.
fn keep_highest<K: Key + Copy + Owned>(
  scale: Scale,
  edit totals: Map<K, Int>,
  ladder: Ladder,
  count: Int,
  edit lots: Rng,
) {
  require ladder.level <= count < totals.size
  proved require is_counted(scale, totals, ladder)

  claim totals.size == count and are_highest(totals, old totals)
  claim every key, total in old totals {
    totals.has(key) or not scale.meets(total, ladder.level + 1)
  }

  claim is_counted(scale, totals, ladder)

  // The Map is a new one, so it has no spare room from a large merge.
  kept = highest(totals, count, edit lots)
  proof ladder.ahead_is_the_most()
  prove every level: Positive {
    count_toward(scale, kept.values(), level)
      == min(count, count_toward(scale, totals.values(), level))
  } by {
    // To count toward a level is to reach a threshold, which is what `highest` speaks of.
    counts_from_its_threshold(scale, kept, level)

    // The same goes for the totals that it was given.
    counts_from_its_threshold(scale, totals, level)
  }

  // No more than `count` keys count toward the next level, so they're all among the highest.
  proof counts_from_its_threshold(scale, totals, ladder.level + 1)

  totals = kept
}
