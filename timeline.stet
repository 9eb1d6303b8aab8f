// The true date of an exact tally's level: the first moment by which its increments reach it.

part proofs/timeline

import ./increments {
  Increment, has_true_totals, is_first_reached_at, is_true_level, is_within, ladder_is_true,
  more_reach_as_far, totals_follow_an_increment, true_total, truly_reaches, until, was_added,
}
import ./ladder { Ladder }
import ./scale { Positive, Scale }
import ./totals { credit, is_counted }

// It keeps every increment, since any of them may turn out to date the level once older ones
// arrive.
pub type Timeline<K: Key + Copy + Owned> {
  // The tally's scale. Only proofs have this copy.
  pub readonly scale: ProofOnly<Scale>,
  // Every increment that was accepted or merged in.
  pub readonly history: List<Increment<K>>,
  // The level that they reach, as the tally gave it.
  pub readonly level: Int,
  // The latest of their times.
  latest: Moment?,
  // The level's date, or none if finding it takes a sort. Whenever it's there, it can be trusted:
  // - An increment that's no earlier than any other sets it, if it raises the level. Otherwise it
  //   comes too late to move the date.
  // - An earlier increment may move the date, and so clears it. So does a merge that brings in any.
  known_date: Moment?,
}
  claim is_true_level(@scale, @history, @level)
  claim every increment in @history {
    increment.amount >= 0 and @latest is some(latest) and increment.at <= latest
  }

  claim if @known_date is some(date) {
    is_first_reached_at(@scale, @history, @level, date)
      and any increment in @history { increment.at == date }
  }

pub fn Timeline.new(scale: ProofOnly<Scale>) -> Timeline<K> {
  claim identical(result.scale, scale) and result.history.is_empty() and result.level == 0

  proof ladder_is_true(scale, List<Increment<K>>(), Map<K, Int>(), Ladder.new())
  Timeline { scale, history: [], level: 0, latest: none, known_date: none }
}

// Notes an increment, and the level that the tally has after it.
pub fn Timeline.record(edit self, take added: Increment<K>, level: Int) {
  proved require added.amount >= 0 and level >= @level
  proved require is_true_level(@scale, @history + [added], level)

  claim identical(@scale, old @scale) and @history == old @history + [old added] and @level == level

  if @latest is some(latest) and added.at < latest {
    @known_date = none
  } else {
    @latest = added.at
    if level > @level { @known_date = added.at }
  }

  // If none is later, this increment either completes the level or comes too late to date it.
  prove if @known_date is not none {
    is_first_reached_at(@scale, @history + [added], level, @known_date)
  } by {
    if level > @level {
      dated_by_the_one_that_completes_it(@scale, @history, added, [], level)
    } else {
      later_ones_keep_the_date(@scale, @history, added, level, @known_date)
    }
  }

  @history.push(added)
  @level = level
}

// Notes the increments of `other`, and the level that the tally has after the merge.
pub fn Timeline.merge(edit self, other: Timeline<K>, level: Int) {
  proved require is_true_level(@scale, @history + other.history, level)

  claim identical(@scale, old @scale)
    and @history == old @history + other.history
    and @level == level

  @history.extend(other.history)
  @level = level
  if other.latest is some(theirs) {
    @latest = max(@latest else theirs, theirs)
    @known_date = none
  }
}

// Returns the level's date, or none at level 0.
pub fn Timeline.reached_at(self, scale: Scale) -> Moment? {
  proved require identical(scale, @scale)

  claim (result is none) == (@level == 0)
  claim is_first_reached_at(@scale, @history, @level, result)
  claim if result is some(date) {
    any increment in @history { increment.at == date }
  }

  if @level == 0 { return none }
  @known_date else date_by_replay(scale, @history, @level)
}

// Counts the increments again in order of time, and returns the time of the one that completes a
// level.
fn date_by_replay<K: Key + Copy + Owned>(
  scale: Scale,
  history: [Increment<K>],
  level: Positive,
) -> Moment {
  proved require every increment in history { increment.amount >= 0 }

  claim is_first_reached_at(scale, history, level, result)
  claim any increment in history { increment.at == result }

  var in_order = copy history
  in_order.sort_by_int(increment => increment.at.micros())
  var totals = Map<K, Int>(), ladder = Ladder.new()
  for done, increment in in_order {
    invariant is_counted(scale, totals, ladder) and ladder.level < level
    invariant is_within(totals, in_order[..done]) and has_true_totals(totals, in_order[..done])

    proof ladder_is_true(scale, in_order[..done], totals, ladder)
    spec before = totals
    credit(scale, edit totals, edit ladder, increment.key, increment.amount) catch _ {
      panic("each total is part of one that fits")
    }

    proof totals_follow_an_increment(before, in_order[..done], increment, totals)

    if ladder.level < level { continue }

    // Those before it fell short and none after it is earlier, so its time is the first.
    proof ladder_is_true(scale, in_order[..done] + [increment], totals, ladder)
    proof dated_by_the_one_that_completes_it(
      scale,
      in_order[..done],
      increment,
      in_order[done + 1..],
      level,
    )
    prove in_order == in_order[..done] + [increment] + in_order[done + 1..]
    proof order_keeps_the_date(scale, in_order, history, level, increment.at)
    return increment.at
  }

  panic("all of the increments reach the level")
}
