// The exact level of scores that grow by increments, such as the citations of each paper.

import random { Rng }
import ./dates { Dates, is_dated_by_add, is_dated_by_merge }
import ./increments {
  Increment, has_true_totals, is_reached_by, is_within, reached_by_the_latest, stays_reached,
  times_of, true_totals_add_up,
}
import ./ladder { Ladder }
import ./levels {
  Goal, Overflow, count_toward, covers, goal_after, has_done, higher_totals_count_as_many, is_goal,
  is_level, reaches,
}
import ./plans { Plan, can_grow_into, cheapest, meets_its_goal }
import ./scale { DifferentScales, Positive, Scale }
import ./select { are_highest, count_from, highest }

// An increment can't be negative, since a level never falls.
pub data NegativeIncrement { amount: Int }

pub NegativeIncrement is Shown {
  fn text(self) -> Text { "the increment {@amount} is negative" }
}

// Keeps a total for every key, since any of them may yet grow to matter.
pub type Tallies<K: Key + Copy + Owned> {
  pub readonly scale: Scale,
  // The keys are in the order in which they were first added.
  pub readonly totals: Map<K, Int>,
  ladder: Ladder,
  internal readonly dates: Dates,
  // Every increment that was ever accepted. Only proofs have this list.
  internal readonly history: ProofOnly<List<Increment<K>>>,
}
  claim is_counted(@scale, @totals, @ladder)
  claim (every increment in @history { increment.amount >= 0 }) and is_within(@totals, @history)
  claim @dates.level == @ladder.level and @dates.times == times_of(@history)
  claim is_reached_by(@scale, @history, @ladder.level, @dates.reached_at)

// Whether the totals reach the ladder's level, and it counts each one that's above that.
spec fn is_counted<K: Key>(scale: Scale, totals: Map<K, Int>, ladder: Ladder) -> Bool {
  (every _, total in totals { total >= 0 })
    and reaches(scale, totals.values(), ladder.level)
    and every higher: Positive {
      if higher > ladder.level {
        ladder.at_least(higher) == count_toward(scale, totals.values(), higher)
      }
    }
}

// Whether it has the true total of every key that was ever added. Only `keep_highest` changes that.
internal spec fn Tallies.is_exact(self) -> Bool { has_true_totals(@totals, @history) }

pub fn Tallies.new(scale: Scale = Scale.standard()) -> Tallies<K> {
  claim result.totals.is_empty() and result.history.is_empty() and identical(result.scale, scale)

  Tallies {
    scale,
    totals: Map(),
    ladder: Ladder.new(),
    dates: Dates.new(),
    history: proof_only([]),
  }
}

// Adds to a key's total, at the time `at`. A new key starts at 0.
pub fn Tallies.add(edit self, key: K, amount: Int, at: Moment) fails NegativeIncrement | Overflow {
  spec sum = (old self).total(key) + amount

  claim fails == (amount < 0 or sum > Int.max_value())
  claim if fails { identical(self, old self) } else { @totals.get(key) == sum }
  claim every other: K {
    other == key or @totals.get(other) == (old @totals).get(other)
  }

  claim @level() >= (old self).level() and identical(@scale, old @scale)
  claim if (old self).is_exact() { @is_exact() }
  claim if succeeds and (old self).next() is some(goal) {
    has_done(goal, Int(crosses(old @totals, key, amount, goal.threshold)), @level(), @next())
  }

  claim if succeeds {
    @history == old @history + [Increment { key, amount, at }]
      and is_dated_by_add(old @dates, @dates)
  }

  if amount < 0 { fail NegativeIncrement { amount } }
  credit(@scale, edit @totals, edit @ladder, key, amount)
  proof stays_reached(
    @scale,
    @history,
    [Increment { key, amount, at }],
    @dates.level,
    @dates.reached_at,
  )
  @dates.record(@ladder.level, at)
  @history = proof_only(@history + [Increment { key, amount, at }])
  proof reached_by_the_latest(@scale, @history, @totals, @ladder.level, @dates.reached_at)
}

// Whether an increment brings a key to a threshold that it hadn't reached.
internal spec fn crosses<K: Key>(totals: Map<K, Int>, key: K, amount: Int, threshold: Int) -> Bool {
  if totals.get(key) is some(total) {
    total < threshold <= total + amount
  } else {
    threshold <= amount
  }
}

// Adds each of `other`'s totals to the same key's total here. It takes time in proportion to the
// number of keys in `other`, so merge the smaller tracker into the larger.
pub fn Tallies.merge(edit self, other: Tallies<K>) fails DifferentScales | Overflow {
  claim fails
    == (old @scale != other.scale
      or any key, amount in other.totals { (old self).total(key) + amount > Int.max_value() })
  claim if fails { identical(self, old self) }
  claim if succeeds {
    every key: K {
      @totals.has(key) == ((old @totals).has(key) or other.totals.has(key))
        and @total(key) == (old self).total(key) + other.total(key)
    }
  }

  claim @level() >= (old self).level() and identical(@scale, old @scale)
  claim if succeeds { @level() >= other.level() }
  claim if (old self).is_exact() and other.is_exact() { @is_exact() }
  claim if succeeds {
    @history == old @history + other.history and is_dated_by_merge(old @dates, other.dates, @dates)
  }

  if @scale != other.scale { fail DifferentScales {} }

  // Every sum is checked first, so that a refused merge changes nothing.
  if other.totals.any((key, amount) => @total(key).checked_add(amount) is none) { fail Overflow {} }
  for key, amount in other.totals {
    invariant is_counted(@scale, @totals, @ladder) and @ladder.level >= old @ladder.level
    invariant if other.totals.is_empty() { @ladder.level == old @ladder.level }
    invariant every some_key: K {
      @totals.get(some_key)
        == if other.totals.has(some_key) and not _rest.has(some_key) {
          some((old self).total(some_key) + other.total(some_key))
        } else {
          (old @totals).get(some_key)
        }
    }

    credit(@scale, edit @totals, edit @ladder, key, amount)
  }

  proof higher_totals_count_as_many(@scale, @totals, other.totals, other.ladder.level)
  proof true_totals_add_up(old @totals, @history, other.totals, other.history, @totals)
  spec history = @history + other.history
  prove is_reached_by(@scale, history, @dates.level, @dates.reached_at) by {
    stays_reached(@scale, @history, other.history, @dates.level, @dates.reached_at)
  }

  prove is_reached_by(@scale, history, other.dates.level, other.dates.reached_at) by {
    stays_reached(other.scale, other.history, @history, other.dates.level, other.dates.reached_at)
  }

  @dates.merge(other.dates, @ladder.level)
  prove is_dated_by_merge(old @dates, other.dates, @dates)
  prove identical(@dates.times, times_of(history))
  proof reached_by_the_latest(@scale, history, @totals, @ladder.level, @dates.reached_at)
  @history = proof_only(history)
}

fn credit<K: Key + Copy + Owned>(
  scale: Scale,
  edit totals: Map<K, Int>,
  edit ladder: Ladder,
  key: K,
  amount: Int,
) fails Overflow {
  require amount >= 0
  proved require is_counted(scale, totals, ladder)

  spec sum = ((old totals).get(key) else 0) + amount

  claim fails == (sum > Int.max_value())
  claim if fails {
    identical(totals, old totals) and identical(ladder, old ladder)
  } else {
    totals.get(key) == sum
  }

  claim every other: K { other == key or totals.get(other) == (old totals).get(other) }

  claim is_counted(scale, totals, ladder) and ladder.level >= old ladder.level

  if edit totals.get(key) is some(total) {
    before = total
    total = before.checked_add(amount) else fail Overflow {}
    ladder.lift(scale.rank(before), scale.rank(total))
  } else {
    totals.set(key, amount)
    ladder.lift(0, scale.rank(amount))
  }
}

// Returns a key's total, which is 0 if it has never been added.
pub fn Tallies.total(self, key: K) -> Int {
  claim result == if @totals.has(key) { @totals[key] } else { 0 }

  @totals.get(key) else 0
}

pub fn Tallies.level(self) -> Int {
  claim is_level(@scale, @totals.values(), result)

  @ladder.level
}

// Returns when the level was reached, or none at level 0. It's exact if the increments came in
// order of time. Otherwise it's a time by which the level had certainly been reached.
pub fn Tallies.reached_at(self) -> Moment? {
  claim result == @dates.reached_at and (result is none) == (@level() == 0)
  claim is_reached_by(@scale, @history, @level(), result)
  claim if result is some(date) {
    any increment in @history { increment.at == date }
  }

  @dates.reached_at
}

// Returns what the next level requires, or none at the top of the scale.
pub fn Tallies.next(self) -> Goal? {
  claim is_goal(@scale, @totals.values(), @level(), result)

  goal_after(@scale, @ladder.level, @ladder.ahead)
}

// Returns the increments that reach the next level with the smallest sum, or none at the top of the
// scale. It looks at every key.
pub fn Tallies.cheapest_plan(self) -> Plan<K>? {
  claim if result is some(plan) {
    @next() == plan.goal and meets_its_goal(plan, @totals)
  } else {
    @next() is none
  }

  // However else the totals grow to that level, at least as much is added to them.
  claim if result is some(plan) {
    every later: Map<K, Int> {
      if can_grow_into(@totals, later) and reaches(@scale, later.values(), plan.goal.level) {
        later.values().sum() - @totals.values().sum() >= plan.cost
      }
    }
  }

  goal = try @next()
  prove every totals: Map<K, Int> {
    count_from(totals, goal.threshold) == count_toward(@scale, totals.values(), goal.level)
  }

  cheapest(@totals, goal)
}

// Forgets all but the `count` highest totals. That's enough to hold up the level, and for every key
// that counts toward the next. Only a KeyedSketch does this.
internal fn Tallies.keep_highest(edit self, count: Int, edit lots: Rng) {
  require @level() <= count < @totals.size

  claim @totals.size == count and are_highest(@totals, old @totals)
  claim every key, total in old @totals {
    @totals.has(key) or not @scale.meets(total, @level() + 1)
  }

  claim @level() == (old self).level() and identical(@scale, old @scale)
  claim @next() == (old self).next()
  claim identical(@dates, old @dates) and @history == old @history

  // The Map is a new one, so it has no spare room from a large merge.
  kept = highest(@totals, count, edit lots)
  proof @ladder.ahead_is_the_most()
  prove every level: Positive {
    count_toward(@scale, kept.values(), level)
      == min(count, count_toward(@scale, @totals.values(), level))
  } by {
    // To count toward a level is to reach a threshold, which is what `highest` speaks of.
    counts_from_its_threshold(@scale, kept, level)

    // The same goes for the totals that it was given.
    counts_from_its_threshold(@scale, @totals, level)
  }

  // No more than `count` keys count toward the next level, so they're all among the highest.
  proof counts_from_its_threshold(@scale, @totals, @ladder.level + 1)

  @totals = kept
}

proof fn counts_from_its_threshold<K: Key>(scale: Scale, totals: Map<K, Int>, level: Int) {
  claim count_toward(scale, totals.values(), level)
    == if scale.exact_threshold(level) is some(bar) { count_from(totals, bar) } else { 0 }
}
