// An approximate level of finished scores, in little memory. Each score's rank is rounded down, so
// that many scores share one counter. Rounding down is why it never overstates the level. The top
// rank is left as it is, or the levels just below it would have no rank that counts toward them.

import ./dates { Dates, is_dated_by_add, is_dated_by_merge }
import ./finished { Finished, count_by, finish_times, scores_of, scores_reach_by_the_latest }
import ./ladder { Ladder }
import ./levels { Goal, count_toward, goal_after, has_done, is_level, reaches }
import ./overflow { Overflow }
import ./rounding {
  few_counters, is_round, round_down, round_ranks_stay, round_up, rounded, rounding_keeps_order,
}
import ./scale { DifferentScales, Positive, Scale }

// Merging would silently make the finer sketch as coarse as the other.
pub data DifferentPrecisions {}

pub DifferentPrecisions is Shown {
  fn text(self) -> Text { "the sketches have different precisions" }
}

// Its level is below the exact one by less than one part in `precision`. It keeps at most
// 64 * precision counters, however high the level is.
pub type Sketch {
  pub readonly scale: Scale,
  pub readonly precision: Positive,
  // The scale's top level, or 0 if it has no levels.
  top_rank: Int,
  ladder: Ladder,
  dates: Dates,
  // Every score that was ever added. Only proofs have this list.
  pub readonly seen: ProofOnly<List<Int>>,
  // The same scores, with their times.
  history: ProofOnly<List<Finished>>,
}
  claim @top_rank == @scale.rank(Int.max_value())
  claim reaches(@scale, @seen, @ladder.level)

  // No score is counted at a higher rank than its own.
  claim every higher: Positive {
    if higher > @ladder.level {
      @ladder.at_least(higher) <= count_toward(@scale, @seen, higher)
    }
  }

  // Nor at a much lower one.
  claim every higher: Positive {
    every exact: Positive {
      if higher > @ladder.level and rounds_to_at_least(exact, higher, @precision) {
        @ladder.at_least(higher) >= count_toward(@scale, @seen, exact)
      }
    }
  }

  // A score that meets the top level's threshold is counted there.
  claim every top: Positive {
    if top > @ladder.level and @scale.is_top(top) {
      @ladder.at_least(top) >= count_toward(@scale, @seen, top)
    }
  }

  // Apart from those for the next level and the top one, each counter is for a rounded rank.
  claim every rank, _ in @ladder.counters {
    rank == @ladder.level + 1 or rank == @top_rank or is_round(rank, @precision)
  }
  claim @ladder.counters.size <= 64 * @precision

  claim @seen == scores_of(@history) and @dates.times == finish_times(@history)
  claim @dates.level == @ladder.level
  claim if @dates.reached_at is some(date) {
    count_by(@scale, @history, @ladder.level, date) >= @ladder.level
  }

spec fn rounds_to_at_least(rank: Int, lowest: Int, precision: Int) -> Bool {
  (rank - (lowest - 1)) * precision >= rank
}

// How many more scores it has to count toward a level to show it.
pub spec fn Sketch.lacks(self, level: Int) -> Int {
  if level <= @ladder.level { 0 } else { level - @ladder.at_least(level) }
}

// Whether it would count a score of this rank toward a level, now or after any more scores.
pub spec fn Sketch.counts(self, rank: Int, level: Int) -> Bool {
  rank >= level
    and (level <= @ladder.level + 1 or rank == @top_rank or rounded(rank, @precision) >= level)
}

pub fn Sketch.new(scale: Scale = Scale.standard(), precision: Positive = 100) -> Sketch {
  claim result.seen.is_empty() and identical(result.scale, scale) and result.precision == precision

  Sketch {
    scale,
    precision,
    top_rank: scale.rank(Int.max_value()),
    ladder: Ladder.new(),
    dates: Dates.new(),
    seen: proof_only([]),
    history: proof_only([]),
  }
}

// Adds a score that was finished at the time `at`.
pub fn Sketch.add(edit self, score: Int, at: Moment) {
  claim @seen == old @seen + [score] and @history == old @history + [Finished { score, at }]
  claim identical(@scale, old @scale) and @precision == old @precision
  claim @level() >= (old self).level()
  claim is_dated_by_add(old @dates, @dates)
  claim if (old self).next() is some(goal) {
    has_done(goal, Int(score >= goal.threshold), @level(), @next())
  }

  // No score takes it further from a level, and one that's high enough brings it nearer.
  claim every level: Positive {
    every asked: Positive {
      @lacks(level) <= max(
        (old self).lacks(level)
          - Int((old self).counts(asked, level) and @scale.meets(score, asked)),
        0,
      )
    }
  }

  rank = @scale.rank(score)
  proof @ladder.ahead_is_the_most()
  prove every asked: Positive {
    if asked <= rank { rounded(asked, @precision) <= rounded(rank, @precision) }
  } by {
    rounding_keeps_order(asked, rank, @precision)
  }

  if rank > @ladder.level {
    kept = if rank == @top_rank { rank } else { round_down(rank, @precision) }

    // A score that counts toward the next level is never rounded below it, so that `next` is right.
    @ladder.lift(0, max(kept, @ladder.level + 1))
  }

  proof few_counters(@ladder.counters, @ladder.level, @top_rank, @precision)
  @dates.record(@ladder.level, at)
  @seen = proof_only(@seen + [score])
  @history = proof_only(@history + [Finished { score, at }])
  proof scores_reach_by_the_latest(@scale, @history, @ladder.level, @dates.reached_at)
}

// Adds all the scores that `other` has seen, with no further loss of precision. It can only
// overflow if the two have seen more scores than an Int can count.
pub fn Sketch.merge(edit self, other: Sketch)
    fails DifferentScales | DifferentPrecisions | Overflow {
  spec is_alike = old @scale == other.scale and old @precision == other.precision

  claim if not is_alike { fails }
  claim if is_alike and (old self).level() + other.level() <= Int.max_value() { succeeds }
  claim if fails { identical(self, old self) }
  claim if succeeds {
    @seen == old @seen + other.seen and @level() >= max((old self).level(), other.level())
  }

  claim if succeeds {
    @history == old @history + other.history and is_dated_by_merge(old @dates, other.dates, @dates)
  }

  claim identical(@scale, old @scale) and @precision == old @precision

  if @scale != other.scale { fail DifferentScales {} }
  if @precision != other.precision { fail DifferentPrecisions {} }
  @ladder.merge(other.ladder)
  proof few_counters(@ladder.counters, @ladder.level, @top_rank, @precision)
  @dates.merge(other.dates, @ladder.level)
  @seen = proof_only(@seen + other.seen)
  @history = proof_only(@history + other.history)
  proof scores_reach_by_the_latest(@scale, @history, @ladder.level, @dates.reached_at)
}

pub fn Sketch.level(self) -> Int {
  claim reaches(@scale, @seen, result)
  claim every exact: Positive {
    if is_level(@scale, @seen, exact) { result <= exact and (exact - result) * @precision < exact }
  }

  claim every top: Positive {
    if @scale.is_top(top) and reaches(@scale, @seen, top) { result == top }
  }

  proof @ladder.ahead_is_the_most()
  @ladder.level
}

// Returns a time by which the level had certainly been reached, or none at level 0.
pub fn Sketch.reached_at(self) -> Moment? {
  claim result == @dates.reached_at and (result is none) == (@level() == 0)

  // It's the time of one of the scores, and those up to that time do reach the level.
  claim if result is some(date) {
    (any finished in @history { finished.at == date })
      and count_by(@scale, @history, @level(), date) >= @level()
  }

  @dates.reached_at
}

// Returns what the sketch needs to show the next level, or none at the top of the scale. The exact
// level may need less.
pub fn Sketch.next(self) -> Goal? {
  claim if result is some(goal) {
    goal.level == @level() + 1
      and @scale.exact_threshold(goal.level) == goal.threshold
      and max(goal.level - count_toward(@scale, @seen, goal.level), 1) <= goal.missing <= goal.level
  } else {
    every score: Int { not @scale.meets(score, @level() + 1) }
  }

  proof @ladder.ahead_is_the_most()
  goal_after(@scale, @ladder.level, @ladder.ahead)
}

// Returns what the sketch needs to show any level, or none below level 1 or past the top of the
// scale. The exact level may need less, both in how many scores and in how high they are. It looks
// at every counter.
pub fn Sketch.goal_for(self, level: Int) -> Goal? {
  claim (result is none) == (@scale.threshold(level) is none)
  claim if result is some(goal) { (goal.missing == 0) == (level <= @level()) }
  claim if level == @level() + 1 { result == @next() }

  // It never asks for lower or fewer scores than the real level lacks.
  claim if result is some(goal) {
    goal.level == level
      and @scale.meets(goal.threshold, level)
      and goal.missing >= max(level - count_toward(@scale, @seen, level), 0)
  }

  // Nor for more than if only those scores counted that reach a slightly higher level.
  claim if result is some(goal) {
    every higher: Positive {
      if rounds_to_at_least(higher, level, @precision) and @scale.threshold(higher) is some(bar) {
        goal.threshold <= bar
          and goal.missing <= max(level - count_toward(@scale, @seen, higher), 0)
      }
    }
  }

  // Nor than if only those counted that reach the top level, so never for more than `level` scores.
  claim if result is some(goal) {
    goal.missing <= level and every top: Positive {
      if @scale.is_top(top) and @scale.threshold(top) is some(bar) {
        goal.threshold <= bar and goal.missing <= max(level - count_toward(@scale, @seen, top), 0)
      }
    }
  }

  // It's enough for the sketch to show the level, as `follow_goal` in proved.stet spells out.
  claim if result is some(goal) {
    goal.missing == @lacks(level) and @counts(@scale.rank(goal.threshold), level)
  }

  proof @ladder.ahead_is_the_most()
  threshold = try @scale.threshold(level)
  if level <= @ladder.level { return Goal { level, threshold, missing: 0 } }
  if level == @ladder.level + 1 { return @next() }

  // A score at the level's own threshold may be rounded below it, so ask for one that won't be:
  // that of the next round rank, or of the top one if the scale ends first.
  rank = min(round_up(level, @precision) else @top_rank, @top_rank)
  higher = try @scale.threshold(rank)
  proof round_ranks_stay(rank, @precision)
  proof rounding_keeps_order(rank, @scale.rank(higher), @precision)
  Goal { level, threshold: higher, missing: level - @ladder.count_at_least(level) }
}
