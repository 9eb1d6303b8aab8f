// The exact level of scores that grow by increments, such as the citations of each paper.

part proofs/tallies

import ./closings {
  TooLate, close_all, close_by, earlier, has_increment_after, is_on_time, merged_sides_are_on_time,
}
import ./increments {
  Increment, has_true_totals, is_first_reached_at, is_within, more_reach_as_far,
  no_history_leaves_no_totals, totals_follow_an_increment, true_total, true_totals_add_up,
  true_totals_reach_as_far, truly_reaches, until, was_added,
}
import ./ladder { Ladder }
import ./latest { Latest }
import ./levels { Goal, count_toward, goal_after, has_done, is_goal_for, is_level, reaches }
import ./overflow { Overflow }
import ./plans { Plan, can_grow_into, cheapest, meets_its_goal }
import ./scale { DifferentScales, Positive, Scale }
import ./totals {
  NegativeIncrement, count_reaching, credit, credit_all, crosses, goal_of, is_counted,
}

// Keeps a total for every key, since any of them may yet grow to matter. It keeps every increment
// too, since any of them may turn out to date the level once older ones arrive.
pub type Tallies<K: Key + Copy + Owned> {
  pub readonly scale: Scale,
  // The keys are in the order in which they were first added.
  pub readonly totals: Map<K, Int>,
  ladder: Ladder,
  // Every increment that was accepted or merged in.
  history: List<Increment<K>>,
  // The latest of their times.
  newest: Moment?,
  // The level's date, if it's known without a sort.
  known_date: Moment?,
  // When each closed key was closed. It needn't be among the totals.
  closed: Map<K, Moment>,
  latest: Latest,
}
  claim is_counted(@scale, @totals, @ladder)
  claim (every increment in @history { increment.amount >= 0 }) and is_within(@totals, @history)
  claim has_true_totals(@totals, @history)
  claim every increment in @history { @newest is some(newest) and increment.at <= newest }
  claim if @known_date is some(date) {
    is_first_reached_at(@scale, @history, @ladder.level, date)
      and any increment in @history { increment.at == date }
  }

  claim is_on_time(@history, @closed)
  claim @latest.times.size <= @totals.size and every key: K {
    every at: Moment {
      @latest.is_after(@totals.position(key), at) == has_increment_after(@history, key, at)
    }
  }

pub fn Tallies.new(scale: Scale = Scale.standard()) -> Tallies<K> {
  claim result.totals.is_empty() and result.history.is_empty() and identical(result.scale, scale)
  claim result.closed.is_empty()

  Tallies {
    scale,
    totals: Map(),
    ladder: Ladder.new(),
    history: [],
    newest: none,
    known_date: none,
    closed: Map(),
    latest: Latest.new(),
  }
}

// Adds to a key's total, at the time `at`. A new key starts at 0. A closed key takes only those
// increments that are at or before its closing.
pub fn Tallies.add(edit self, key: K, amount: Int, at: Moment)
    fails NegativeIncrement | TooLate | Overflow {
  spec sum = (old self).total(key) + amount
  spec is_late = (old self).closed_at(key) is some(closing) and at > closing

  claim fails == (amount < 0 or is_late or sum > Int.max_value())
  claim if fails { identical(self, old self) } else { @totals.get(key) == sum }
  claim every other: K {
    other == key or @totals.get(other) == (old @totals).get(other)
  }

  claim @level() >= (old self).level() and identical(@scale, old @scale)
  claim if succeeds and (old self).next() is some(goal) {
    has_done(goal, Int(crosses(old @totals, key, amount, goal.threshold)), @level(), @next())
  }

  claim every threshold: Int {
    if succeeds {
      count_reaching(@totals, threshold)
        == count_reaching(old @totals, threshold)
          + Int(crosses(old @totals, key, amount, threshold))
    }
  }

  claim if succeeds { @history == old @history + [Increment { key, amount, at }] }
  claim identical(@closed, old @closed)

  if amount < 0 { fail NegativeIncrement { amount } }
  if @closed.get(key) is some(closing) and at > closing { fail TooLate {} }
  level_before = @ladder.level
  proof ladder_is_true(@scale, @history, @totals, @ladder)
  position = credit(@scale, edit @totals, edit @ladder, key, amount)
  proof totals_follow_an_increment(old @totals, @history, Increment { key, amount, at }, @totals)
  @latest.record(position, at)
  if @newest is some(newest) and at < newest {
    @known_date = none
  } else {
    @newest = at
    if @ladder.level > level_before { @known_date = at }
  }

  @history.push(Increment { key, amount, at })

  // If none is later, this increment either completes the level or comes too late to date it.
  spec added = Increment { key, amount, at }
  prove if @known_date is not none {
    is_first_reached_at(@scale, @history, @ladder.level, @known_date)
  } by {
    if @ladder.level > level_before {
      dated_by_the_one_that_completes_it(@scale, old @history, added, [], @ladder.level)
    } else {
      later_ones_keep_the_date(@scale, old @history, added, @ladder.level, @known_date)
    }
  }
}

// Closes a key at the time `at`, unless it was closed earlier. From then on no plan tops it up, and
// it takes no increment that's later than its closing. It needn't have been added.
pub fn Tallies.close(edit self, key: K, at: Moment) fails TooLate {
  claim fails == has_increment_after(old @history, key, at)
  claim if fails {
    identical(self, old self)
  } else {
    @closed_at(key) == earlier((old self).closed_at(key), at)
  }

  claim every other: K {
    other == key or @closed_at(other) == (old self).closed_at(other)
  }

  // Levels, totals, goals and dates come from the other fields.
  claim identical(self, Tallies<K> { ..old self, closed: @closed })

  if @is_late(key, at) { fail TooLate {} }
  close_by(edit @closed, key, at)
}

// Returns when a key was closed, or none if it hasn't been.
pub fn Tallies.closed_at(self, key: K) -> Moment? { @closed.get(key) }

// Whether a key has an increment that's later than a closing.
fn Tallies.is_late(self, key: K, closing: Moment) -> Bool {
  claim result == has_increment_after(@history, key, closing)

  @latest.is_after(@totals.position(key), closing)
}

// Returns a key that makes it too late to merge `other`, or none if there isn't one. That's a key
// which one side has closed, and to which the other side has a later increment.
pub fn Tallies.late_key(self, other: Tallies<K>) -> K? {
  claim (result is none)
    == (is_on_time(@history, other.closed) and is_on_time(other.history, @closed))
  claim if result is some(key) {
    (other.closed_at(key) is some(theirs) and has_increment_after(@history, key, theirs))
      or (@closed_at(key) is some(ours) and has_increment_after(other.history, key, ours))
  }

  // Both loops go through the keys of `other`, so that a small merge into a large tally is quick.
  for key, closing in other.closed {
    if @is_late(key, closing) { return key }
  }

  for key, _ in other.totals {
    if @closed.get(key) is some(closing) and other.is_late(key, closing) { return key }
  }

  none
}

// Adds all of `other`'s increments and closings, each to the same key here. It takes time and
// memory in proportion to how many there are, so merge the smaller tracker into the larger.
pub fn Tallies.merge(edit self, other: Tallies<K>) fails DifferentScales | TooLate | Overflow {
  spec is_late =
    not (is_on_time(old @history, other.closed) and is_on_time(other.history, old @closed))

  claim fails
    == (old @scale != other.scale
      or is_late
      or any key, amount in other.totals { (old self).total(key) + amount > Int.max_value() })
  claim if fails { identical(self, old self) }
  claim if succeeds {
    every key: K {
      @totals.has(key) == ((old @totals).has(key) or other.totals.has(key))
        and @total(key) == (old self).total(key) + other.total(key)
    }
  }

  claim @level() >= (old self).level() and identical(@scale, old @scale)
  claim if succeeds { @level() >= other.level() }
  claim if succeeds { @history == old @history + other.history }
  claim if succeeds {
    every key: K {
      @closed_at(key) == earlier((old self).closed_at(key), other.closed_at(key))
    }
  }

  if @scale != other.scale { fail DifferentScales {} }
  if @late_key(other) is not none { fail TooLate {} }

  credit_all(@scale, edit @totals, edit @ladder, other.totals)
  @latest.merge(@totals, other.latest, other.totals)
  close_all(edit @closed, other.closed)

  // The prover finds this by itself for simple keys, but an importer's release needs it for a Date.
  proof merged_sides_are_on_time(@history, old @closed, other.history, other.closed, @closed)
  proof true_totals_add_up(old @totals, @history, other.totals, other.history, @totals)
  @history.extend(other.history)
  proof no_history_leaves_no_totals(other.totals, other.history)
  if other.newest is some(theirs) {
    @newest = max(@newest else theirs, theirs)
    @known_date = none
  }
}

// Returns a key's total, which is 0 if it has never been added.
pub fn Tallies.total(self, key: K) -> Int {
  claim result == if @totals.has(key) { @totals[key] } else { 0 }

  @totals.get(key) else 0
}

pub fn Tallies.level(self) -> Int {
  claim is_level(@scale, @totals.values(), result)

  @ladder.level
}

// Returns the first moment by which the increments reach the level, or none at level 0. After an
// increment out of order, or a merge that brings in any, each call sorts them all. That lasts until
// the level is raised by one that's no earlier than any other. Otherwise it answers at once.
pub fn Tallies.reached_at(self) -> Moment? {
  claim (result is none) == (@level() == 0)
  claim is_first_reached_at(@scale, @history, @level(), result)
  claim if result is some(date) {
    any increment in @history { increment.at == date }
  }

  if @ladder.level == 0 { return none }
  @known_date else date_by_replay(@scale, @history, @ladder.level)
}

// Counts the increments again in order of time, and returns the time of the one that completes a
// level.
fn date_by_replay<K: Key + Copy + Owned>(
  scale: Scale,
  history: [Increment<K>],
  level: Positive,
) -> Moment {
  proved require every increment in history { increment.amount >= 0 }

  claim is_first_reached_at(scale, history, level, result)
  claim any increment in history { increment.at == result }

  var in_order = copy history
  in_order.sort_by_int(increment => increment.at.micros())
  var totals = Map<K, Int>(), ladder = Ladder.new()
  for done, increment in in_order {
    invariant is_counted(scale, totals, ladder) and ladder.level < level
    invariant is_within(totals, in_order[..done]) and has_true_totals(totals, in_order[..done])

    proof ladder_is_true(scale, in_order[..done], totals, ladder)
    spec before = totals
    credit(scale, edit totals, edit ladder, increment.key, increment.amount) catch _ {
      panic("each total is part of one that fits")
    }

    proof totals_follow_an_increment(before, in_order[..done], increment, totals)

    if ladder.level < level { continue }

    // Those before it fell short and none after it is earlier, so its time is the first.
    proof ladder_is_true(scale, in_order[..done] + [increment], totals, ladder)
    proof dated_by_the_one_that_completes_it(
      scale,
      in_order[..done],
      increment,
      in_order[done + 1..],
      level,
    )
    prove in_order == in_order[..done] + [increment] + in_order[done + 1..]
    proof order_keeps_the_date(scale, in_order, history, level, increment.at)
    return increment.at
  }

  panic("all of the increments reach the level")
}

// Returns what the next level requires, or none at the top of the scale.
pub fn Tallies.next(self) -> Goal? {
  claim is_goal_for(@scale, @totals.values(), @level() + 1, result)

  goal_after(@scale, @ladder.level, @ladder.ahead)
}

// Returns what any level requires, or none below level 1 or past the top of the scale. It looks at
// every key.
pub fn Tallies.goal_for(self, level: Int) -> Goal? {
  claim is_goal_for(@scale, @totals.values(), level, result)
  claim if result is some(goal) { (goal.missing == 0) == (level <= @level()) }
  claim if level == @level() + 1 { result == @next() }

  goal_of(@scale, @totals, level)
}

// Returns the cheapest plan for the next level, or none at the top of the scale.
pub fn Tallies.cheapest_plan(self) -> Plan<K>? {
  claim result == @cheapest_plan_for(@level() + 1) and result?.goal == @next()

  @cheapest_plan_for(@ladder.level + 1)
}

// Returns the increments that reach any level with the smallest sum, or none if it has no goal. It
// leaves closed keys as they are, and looks at every key.
pub fn Tallies.cheapest_plan_for(self, level: Int) -> Plan<K>? {
  claim if result is some(plan) {
    @goal_for(level) == plan.goal and meets_its_goal(plan, @totals, @closed)
  } else {
    @goal_for(level) is none
  }

  // However else the open keys grow to that level, at least as much is added to them.
  claim if result is some(plan) {
    every later: Map<K, Int> {
      if can_grow_into(@totals, @closed, later) and reaches(@scale, later.values(), level) {
        later.values().sum() - @totals.values().sum() >= plan.cost
      }
    }
  }

  goal = try @goal_for(level)
  cheapest(@totals, @closed, goal)
}
