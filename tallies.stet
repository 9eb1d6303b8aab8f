// The exact level of scores that grow by increments, such as the citations of each paper.

import ./closings { Closings, TooLate, earlier, has_increment_after }
import ./increments {
  Increment, has_true_totals, is_first_reached_at, is_within, ladder_is_true,
  totals_follow_an_increment, true_totals_add_up,
}
import ./ladder { Ladder }
import ./levels { Goal, goal_after, has_done, is_goal_for, is_level, reaches }
import ./overflow { Overflow }
import ./plans { Plan, can_grow_into, cheapest, meets_its_goal }
import ./scale { DifferentScales, Scale }
import ./timeline { Timeline }
import ./totals {
  NegativeIncrement, count_reaching, credit, credit_all, crosses, goal_of, is_counted,
}

// Keeps a total for every key, since any of them may yet grow to matter.
pub type Tallies<K: Key + Copy + Owned> {
  pub readonly scale: Scale,
  // The keys are in the order in which they were first added.
  pub readonly totals: Map<K, Int>,
  ladder: Ladder,
  // Every increment, for the level's date.
  timeline: Timeline<K>,
  // The closed keys, and what it takes to refuse a call as too late.
  closings: Closings<K>,
}
  claim is_counted(@scale, @totals, @ladder)
  claim is_within(@totals, @timeline.history) and has_true_totals(@totals, @timeline.history)
  claim identical(@timeline.scale, @scale) and @timeline.level == @ladder.level
  claim @closings.history == @timeline.history and @closings.follows(@totals)

pub fn Tallies.new(scale: Scale = Scale.standard()) -> Tallies<K> {
  claim result.totals.is_empty()
    and result.timeline.history.is_empty()
    and identical(result.scale, scale)
  claim result.closings.closed.is_empty()

  Tallies {
    scale,
    totals: Map(),
    ladder: Ladder.new(),
    timeline: Timeline<K>.new(proof_only(scale)),
    closings: Closings<K>.new(),
  }
}

// Adds to a key's total, at the time `at`. A new key starts at 0. A closed key takes only those
// increments that are at or before its closing.
pub fn Tallies.add(edit self, key: K, amount: Int, at: Moment)
    fails NegativeIncrement | TooLate | Overflow {
  spec sum = (old self).total(key) + amount
  spec is_late = (old self).closed_at(key) is some(closing) and at > closing

  claim fails == (amount < 0 or is_late or sum > Int.max_value())
  claim if fails { identical(self, old self) } else { @totals.get(key) == sum }
  claim every other: K {
    other == key or @totals.get(other) == (old @totals).get(other)
  }

  claim @level() >= (old self).level() and identical(@scale, old @scale)
  claim if succeeds and (old self).next() is some(goal) {
    has_done(goal, Int(crosses(old @totals, key, amount, goal.threshold)), @level(), @next())
  }

  claim every threshold: Int {
    if succeeds {
      count_reaching(@totals, threshold)
        == count_reaching(old @totals, threshold)
          + Int(crosses(old @totals, key, amount, threshold))
    }
  }

  claim if succeeds {
    @timeline.history == old @timeline.history + [Increment { key, amount, at }]
  }

  claim identical(@closings.closed, old @closings.closed)

  if amount < 0 { fail NegativeIncrement { amount } }
  @closings.check_add(key, at)
  position = credit(@scale, edit @totals, edit @ladder, key, amount)
  added = Increment { key, amount, at }
  proof totals_follow_an_increment(old @totals, @timeline.history, added, @totals)
  proof ladder_is_true(@scale, @timeline.history + [added], @totals, @ladder)
  @closings.record(position, added)
  @timeline.record(added, @ladder.level)
}

// Closes a key at the time `at`, unless it was closed earlier. From then on no plan tops it up, and
// it takes no increment that's later than its closing. It needn't have been added.
pub fn Tallies.close(edit self, key: K, at: Moment) fails TooLate {
  claim fails == has_increment_after(old @timeline.history, key, at)
  claim if fails {
    identical(self, old self)
  } else {
    @closed_at(key) == earlier((old self).closed_at(key), at)
  }

  claim every other: K {
    other == key or @closed_at(other) == (old self).closed_at(other)
  }

  // Levels, totals, goals and dates come from the other fields.
  claim identical(self, Tallies<K> { ..old self, closings: @closings })

  @closings.close(@totals, key, at)
}

// Returns when a key was closed, or none if it hasn't been.
pub fn Tallies.closed_at(self, key: K) -> Moment? { @closings.closed.get(key) }

// Returns a key that makes it too late to merge `other`, or none if there isn't one. That's a key
// which one side has closed, and to which the other side has a later increment.
pub fn Tallies.late_key(self, other: Tallies<K>) -> K? {
  claim (result is none) == @closings.can_merge(other.closings)
  claim if result is some(key) {
    (other.closed_at(key) is some(theirs) and has_increment_after(@timeline.history, key, theirs))
      or (@closed_at(key) is some(ours) and has_increment_after(other.timeline.history, key, ours))
  }

  @closings.late_key(@totals, other.closings, other.totals)
}

// Adds all of `other`'s increments and closings, each to the same key here. It takes time and
// memory in proportion to how many there are, so merge the smaller tracker into the larger.
pub fn Tallies.merge(edit self, other: Tallies<K>) fails DifferentScales | TooLate | Overflow {
  claim fails
    == (old @scale != other.scale
      or not (old @closings).can_merge(other.closings)
      or any key, amount in other.totals { (old self).total(key) + amount > Int.max_value() })
  claim if fails { identical(self, old self) }
  claim if succeeds {
    every key: K {
      @totals.has(key) == ((old @totals).has(key) or other.totals.has(key))
        and @total(key) == (old self).total(key) + other.total(key)
    }
  }

  claim @level() >= (old self).level() and identical(@scale, old @scale)
  claim if succeeds { @level() >= other.level() }
  claim if succeeds {
    @timeline.history == old @timeline.history + other.timeline.history
  }

  claim if succeeds {
    every key: K {
      @closed_at(key) == earlier((old self).closed_at(key), other.closed_at(key))
    }
  }

  if @scale != other.scale { fail DifferentScales {} }
  @closings.check_merge(@totals, other.closings, other.totals)
  credit_all(@scale, edit @totals, edit @ladder, other.totals)
  spec (ours, theirs) = (@timeline.history, other.timeline.history)
  proof true_totals_add_up(old @totals, ours, other.totals, theirs, @totals)
  proof ladder_is_true(@scale, ours + theirs, @totals, @ladder)
  @closings.merge(@totals, other.closings, other.totals)
  @timeline.merge(other.timeline, @ladder.level)
}

// Returns a key's total, which is 0 if it has never been added.
pub fn Tallies.total(self, key: K) -> Int {
  claim result == if @totals.has(key) { @totals[key] } else { 0 }

  @totals.get(key) else 0
}

pub fn Tallies.level(self) -> Int {
  claim is_level(@scale, @totals.values(), result)

  @ladder.level
}

// Returns the first moment by which the increments reach the level, or none at level 0. After an
// increment out of order, or a merge that brings in any, each call sorts them all. That lasts until
// the level is raised by one that's no earlier than any other. Otherwise it answers at once.
pub fn Tallies.reached_at(self) -> Moment? {
  claim (result is none) == (@level() == 0)
  claim is_first_reached_at(@scale, @timeline.history, @level(), result)
  claim if result is some(date) {
    any increment in @timeline.history { increment.at == date }
  }

  @timeline.reached_at(@scale)
}

// Returns what the next level requires, or none at the top of the scale.
pub fn Tallies.next(self) -> Goal? {
  claim is_goal_for(@scale, @totals.values(), @level() + 1, result)

  goal_after(@scale, @ladder.level, @ladder.ahead)
}

// Returns what any level requires, or none below level 1 or past the top of the scale. It looks at
// every key.
pub fn Tallies.goal_for(self, level: Int) -> Goal? {
  claim is_goal_for(@scale, @totals.values(), level, result)
  claim if result is some(goal) { (goal.missing == 0) == (level <= @level()) }
  claim if level == @level() + 1 { result == @next() }

  goal_of(@scale, @totals, level)
}

// Returns the cheapest plan for the next level, or none at the top of the scale.
pub fn Tallies.cheapest_plan(self) -> Plan<K>? {
  claim result == @cheapest_plan_for(@level() + 1) and result?.goal == @next()

  @cheapest_plan_for(@ladder.level + 1)
}

// Returns the increments that reach any level with the smallest sum, or none if it has no goal. It
// leaves closed keys as they are, and looks at every key.
pub fn Tallies.cheapest_plan_for(self, level: Int) -> Plan<K>? {
  claim if result is some(plan) {
    @goal_for(level) == plan.goal and meets_its_goal(plan, @totals, @closings.closed)
  } else {
    @goal_for(level) is none
  }

  // However else the open keys grow to that level, at least as much is added to them.
  claim if result is some(plan) {
    every later: Map<K, Int> {
      if can_grow_into(@totals, @closings.closed, later)
          and reaches(@scale, later.values(), level) {
        later.values().sum() - @totals.values().sum() >= plan.cost
      }
    }
  }

  goal = try @goal_for(level)
  cheapest(@totals, @closings.closed, goal)
}
