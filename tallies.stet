// The exact level of scores that grow by increments, such as the citations of each paper.

import ./dates { Dates, is_dated_by_add, is_dated_by_merge }
import ./increments {
  Increment, has_true_totals, is_first_reached_at, is_reached_by, is_within, reached_by_the_latest,
  stays_reached, times_of, true_totals_add_up,
}
import ./ladder { Ladder }
import ./levels { Goal, Overflow, count_toward, goal_after, has_done, is_goal, is_level, reaches }
import ./plans { Plan, can_grow_into, cheapest, meets_its_goal }
import ./scale { DifferentScales, Scale }
import ./select { count_from }
import ./totals { NegativeIncrement, credit, credit_all, crosses, is_counted }

// Keeps a total for every key, since any of them may yet grow to matter.
pub type Tallies<K: Key + Copy + Owned> {
  pub readonly scale: Scale,
  // The keys are in the order in which they were first added.
  pub readonly totals: Map<K, Int>,
  ladder: Ladder,
  dates: Dates,
  // Every increment that was ever accepted. Only proofs have this list.
  history: ProofOnly<List<Increment<K>>>,
}
  claim is_counted(@scale, @totals, @ladder)
  claim (every increment in @history { increment.amount >= 0 }) and is_within(@totals, @history)
  claim has_true_totals(@totals, @history)
  claim @dates.level == @ladder.level and @dates.times == times_of(@history)
  claim is_reached_by(@scale, @history, @ladder.level, @dates.reached_at)

pub fn Tallies.new(scale: Scale = Scale.standard()) -> Tallies<K> {
  claim result.totals.is_empty() and result.history.is_empty() and identical(result.scale, scale)

  Tallies {
    scale,
    totals: Map(),
    ladder: Ladder.new(),
    dates: Dates.new(),
    history: proof_only([]),
  }
}

// Adds to a key's total, at the time `at`. A new key starts at 0.
pub fn Tallies.add(edit self, key: K, amount: Int, at: Moment) fails NegativeIncrement | Overflow {
  spec sum = (old self).total(key) + amount

  claim fails == (amount < 0 or sum > Int.max_value())
  claim if fails { identical(self, old self) } else { @totals.get(key) == sum }
  claim every other: K {
    other == key or @totals.get(other) == (old @totals).get(other)
  }

  claim @level() >= (old self).level() and identical(@scale, old @scale)
  claim if succeeds and (old self).next() is some(goal) {
    has_done(goal, Int(crosses(old @totals, key, amount, goal.threshold)), @level(), @next())
  }

  claim if succeeds {
    @history == old @history + [Increment { key, amount, at }]
      and is_dated_by_add(old @dates, @dates)
  }

  if amount < 0 { fail NegativeIncrement { amount } }
  credit(@scale, edit @totals, edit @ladder, key, amount)
  proof stays_reached(
    @scale,
    @history,
    [Increment { key, amount, at }],
    @dates.level,
    @dates.reached_at,
  )
  @dates.record(@ladder.level, at)
  @history = proof_only(@history + [Increment { key, amount, at }])
  proof reached_by_the_latest(@scale, @history, @totals, @ladder.level, @dates.reached_at)
}

// Adds each of `other`'s totals to the same key's total here. It takes time in proportion to the
// number of keys in `other`, so merge the smaller tracker into the larger.
pub fn Tallies.merge(edit self, other: Tallies<K>) fails DifferentScales | Overflow {
  claim fails
    == (old @scale != other.scale
      or any key, amount in other.totals { (old self).total(key) + amount > Int.max_value() })
  claim if fails { identical(self, old self) }
  claim if succeeds {
    every key: K {
      @totals.has(key) == ((old @totals).has(key) or other.totals.has(key))
        and @total(key) == (old self).total(key) + other.total(key)
    }
  }

  claim @level() >= (old self).level() and identical(@scale, old @scale)
  claim if succeeds { @level() >= other.level() }
  claim if succeeds {
    @history == old @history + other.history and is_dated_by_merge(old @dates, other.dates, @dates)
  }

  if @scale != other.scale { fail DifferentScales {} }

  credit_all(@scale, edit @totals, edit @ladder, other.totals)
  proof true_totals_add_up(old @totals, @history, other.totals, other.history, @totals)
  spec history = @history + other.history
  prove is_reached_by(@scale, history, @dates.level, @dates.reached_at) by {
    stays_reached(@scale, @history, other.history, @dates.level, @dates.reached_at)
  }

  prove is_reached_by(@scale, history, other.dates.level, other.dates.reached_at) by {
    stays_reached(other.scale, other.history, @history, other.dates.level, other.dates.reached_at)
  }

  @dates.merge(other.dates, @ladder.level)
  prove is_dated_by_merge(old @dates, other.dates, @dates)
  prove identical(@dates.times, times_of(history))
  proof reached_by_the_latest(@scale, history, @totals, @ladder.level, @dates.reached_at)
  @history = proof_only(history)
}

// Returns a key's total, which is 0 if it has never been added.
pub fn Tallies.total(self, key: K) -> Int {
  claim result == if @totals.has(key) { @totals[key] } else { 0 }

  @totals.get(key) else 0
}

pub fn Tallies.level(self) -> Int {
  claim is_level(@scale, @totals.values(), result)

  @ladder.level
}

// Returns when the level was reached, or none at level 0. It's exact if the increments came in
// order of time. Otherwise it's a time by which the level had certainly been reached.
pub fn Tallies.reached_at(self) -> Moment? {
  claim result == @dates.reached_at and (result is none) == (@level() == 0)
  claim is_first_reached_at(@scale, @history, @level(), result)
  claim if result is some(date) {
    any increment in @history { increment.at == date }
  }

  @dates.reached_at
}

// Returns what the next level requires, or none at the top of the scale.
pub fn Tallies.next(self) -> Goal? {
  claim is_goal(@scale, @totals.values(), @level(), result)

  goal_after(@scale, @ladder.level, @ladder.ahead)
}

// Returns the increments that reach the next level with the smallest sum, or none at the top of the
// scale. It looks at every key.
pub fn Tallies.cheapest_plan(self) -> Plan<K>? {
  claim if result is some(plan) {
    @next() == plan.goal and meets_its_goal(plan, @totals)
  } else {
    @next() is none
  }

  // However else the totals grow to that level, at least as much is added to them.
  claim if result is some(plan) {
    every later: Map<K, Int> {
      if can_grow_into(@totals, later) and reaches(@scale, later.values(), plan.goal.level) {
        later.values().sum() - @totals.values().sum() >= plan.cost
      }
    }
  }

  goal = try @next()
  prove every totals: Map<K, Int> {
    count_from(totals, goal.threshold) == count_toward(@scale, totals.values(), goal.level)
  }

  cheapest(@totals, goal)
}
