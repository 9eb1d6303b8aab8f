// The exact level of a stream of finished scores, such as the miles of each day's ride.

import ./finished { Finished, count_by, scores_of }
import ./levels { Goal, count_toward, goal_after, is_goal_for, is_level, reaches }
import ./scale { DifferentScales, Positive, Scale }
import ./select { nth_lowest }

// Its memory grows with the level, and not with the number of scores.
pub type Scores {
  pub readonly scale: Scale,
  pool: Pool,
  // Every score that was ever added. Only proofs have this list.
  pub readonly seen: ProofOnly<List<Int>>,
  // The same scores, with their times.
  history: ProofOnly<List<Finished>>,
}
  claim @pool.above.size <= @pool.level and @pool.tied.size <= @pool.level
  claim @seen == scores_of(@history)
  claim reaches(@scale, @seen, @pool.level)

  // No score that counts toward a higher level has been discarded.
  claim every higher: Positive {
    if higher > @pool.level {
      @pool.at_least(higher) == count_toward(@scale, @seen, higher)
    }
  }

  // Nor has its time, nor any time that could date this level.
  claim every rank: Positive {
    every date: Moment {
      @pool.stands_for(rank, date, count_by(@scale, @history, rank, date))
    }
  }

pub fn Scores.new(scale: Scale = Scale.standard()) -> Scores {
  claim result.seen.is_empty() and identical(result.scale, scale)

  Scores {
    scale,
    pool: Pool { level: 0, above: Heap(), tied: Heap() },
    seen: proof_only([]),
    history: proof_only([]),
  }
}

// Adds a score that was finished at the time `at`. Scores may come in any order.
pub fn Scores.add(edit self, score: Int, at: Moment) {
  claim @seen == old @seen + [score] and identical(@scale, old @scale)
  claim @history == old @history + [Finished { score, at }]
  claim @level() >= (old self).level()

  @pool.offer(Kept { rank: @scale.rank(score), at })
  @seen = proof_only(@seen + [score])
  @history = proof_only(@history + [Finished { score, at }])
}

// Adds all the scores that `other` has seen. A score that both have seen counts twice.
pub fn Scores.merge(edit self, other: Scores) fails DifferentScales {
  claim fails == (old @scale != other.scale)
  claim if fails { identical(self, old self) }
  claim if succeeds {
    @seen == old @seen + other.seen
      and @history == old @history + other.history
      and identical(@scale, old @scale)
  }

  claim if succeeds { @level() >= max((old self).level(), other.level()) }

  if @scale != other.scale { fail DifferentScales {} }
  @pool.merge(other.pool)
  @seen = proof_only(@seen + other.seen)
  @history = proof_only(@history + other.history)
}

pub fn Scores.level(self) -> Int {
  claim is_level(@scale, @seen, result)

  @pool.level
}

// Returns when the level was reached, or none at level 0. That's the time of the score that would
// have completed it if all of them had come in order. It takes time in proportion to the level.
pub fn Scores.reached_at(self) -> Moment? {
  claim (result is none) == (@level() == 0)

  // The scores up to a date reach the level from that moment on, and not before it.
  claim if result is some(first) {
    every date: Moment {
      (count_by(@scale, @history, @level(), date) >= @level()) == (date >= first)
    }
  }

  if @pool.level == 0 { return none }
  var times = @pool.above.unordered().map(kept => kept.at.micros())
  times.extend(@pool.tied.unordered().map(at => at.micros()))
  spec all = times
  prove every date: Moment {
    all.count(time => time <= date.micros()) == @pool.held_by(@pool.level, date)
  }

  micros = nth_lowest(times, @pool.level - 1)
  prove every date: Moment {
    (all.count(time => time <= date.micros()) >= @pool.level) == (date.micros() >= micros)
  }

  Moment.checked_from_micros(micros) else panic("it came from a Moment")
}

// Returns what the next level requires, or none at the top of the scale. A finished score can't be
// raised, so the cheapest way there is `missing` new scores of exactly `threshold`.
pub fn Scores.next(self) -> Goal? {
  claim is_goal_for(@scale, @seen, @level() + 1, result)

  goal_after(@scale, @pool.level, @pool.above.size)
}

// Returns what any level requires, or none below level 1 or past the top of the scale. It takes
// time in proportion to the level that has been reached.
pub fn Scores.goal_for(self, level: Int) -> Goal? {
  claim is_goal_for(@scale, @seen, level, result)
  claim if result is some(goal) { (goal.missing == 0) == (level <= @level()) }
  claim if level == @level() + 1 { result == @next() }

  threshold = try @scale.threshold(level)

  // The scores behind a level that has been reached may have been discarded.
  if level <= @pool.level { return Goal { level, threshold, missing: 0 } }
  counted = @pool.above.unordered().count(kept => kept.rank >= level)
  Goal { level, threshold, missing: level - counted }
}

type Kept { rank: Int, at: Moment }

fn ranks_lower(a: Kept, b: Kept) -> Bool { a.rank < b.rank }

fn is_later(a: Moment, b: Moment) -> Bool { a > b }

// What still matters of the scores.
type Pool {
  level: Int,
  // The scores that count toward a higher level, lowest first.
  above: Heap<Kept>,
  // The times of the earliest scores that count toward this level and no higher one, latest first.
  // They only serve to date the level.
  tied: Heap<Moment>,
}
  claim @level >= 0 and @tied.size <= @level
  claim is_heap(@above.items(), ranks_lower) and is_heap(@tied.items(), is_later)
  claim every kept in @above.items() { kept.rank > @level }

// How many of the scores have this rank or a higher one.
spec fn count_ranked(scores: [Kept], rank: Int) -> Int { scores.count(kept => kept.rank >= rank) }

spec fn Pool.at_least(self, rank: Int) -> Int { count_ranked(@above.items(), rank) }

// How many of those were finished by a date.
spec fn count_ranked_by(scores: [Kept], rank: Int, date: Moment) -> Int {
  scores.count(kept => kept.rank >= rank and kept.at <= date)
}

spec fn count_until(times: [Moment], date: Moment) -> Int { times.count(at => at <= date) }

// How many of the scores that it holds have at least this rank, and were finished by a date.
spec fn Pool.held_by(self, rank: Int, date: Moment) -> Int {
  count_ranked_by(@above.items(), rank, date)
    + if rank <= @level { count_until(@tied.items(), date) } else { 0 }
}

// Whether it holds as many as `count`. Below the level none matter, and at it only `level` do.
spec fn Pool.stands_for(self, rank: Int, date: Moment, count: Int) -> Bool {
  rank < @level
    or @held_by(rank, date) == count
    or (rank == @level and min(@held_by(rank, date), count) >= @level)
}

// Takes in one score, which raises the level by one at most.
fn Pool.offer(edit self, kept: Kept) {
  require @above.size <= @level

  claim @above.size <= @level and @level >= old @level
  claim @level == old @level or (old self).at_least(@level) + Int(kept.rank >= @level) >= @level
  claim every higher: Positive {
    if higher > @level {
      @at_least(higher) == (old self).at_least(higher) + Int(kept.rank >= higher)
    }
  }

  claim every rank: Positive {
    every date: Moment {
      @stands_for(
        rank,
        date,
        (old self).held_by(rank, date) + Int(kept.rank >= rank and kept.at <= date),
      )
    }
  }

  if kept.rank == @level { keep_earliest(edit @tied, kept.at, @level) }
  if kept.rank <= @level { return }
  @above.push(kept, ranks_lower)
  if @above.size > @level { @rise_to(@level + 1) }
}

// Whatever either pool has discarded is no use above the higher of their levels, so start there.
fn Pool.merge(edit self, other: Pool) {
  require @above.size <= @level

  spec start = max(old @level, other.level)

  claim @above.size <= @level and @level >= start
  claim @level == start or (old self).at_least(@level) + other.at_least(@level) >= @level
  claim every higher: Positive {
    if higher > @level {
      @at_least(higher) == (old self).at_least(higher) + other.at_least(higher)
    }
  }

  claim every rank: Positive {
    every date: Moment {
      @stands_for(rank, date, (old self).held_by(rank, date) + other.held_by(rank, date))
    }
  }

  if other.level > @level { @rise_to(other.level) }
  if other.level == @level {
    keep_all_earliest(edit @tied, other.tied.unordered(), @level)
  }

  for done, kept in other.above.unordered() {
    invariant every higher: Positive {
      if higher > @level {
        @at_least(higher)
          == (old self).at_least(higher) + count_ranked(other.above.items()[..done], higher)
      }
    }

    invariant every rank: Positive {
      every date: Moment {
        @stands_for(
          rank,
          date,
          (old self).held_by(rank, date)
            + count_ranked_by(other.above.items()[..done], rank, date)
            + if rank <= other.level { count_until(other.tied.items(), date) } else { 0 },
        )
      }
    }

    @offer(kept)
  }
}

// Moves up to a level, and discards the scores that count toward no higher one.
fn Pool.rise_to(edit self, level: Int) {
  require level > @level

  claim @level == level and @above.size <= old @above.size
  claim every higher: Positive {
    if higher > level { @at_least(higher) == (old self).at_least(higher) }
  }

  claim every rank: Positive {
    every date: Moment { @stands_for(rank, date, (old self).held_by(rank, date)) }
  }

  @tied.clear()
  while @above.peek() is some(lowest) and lowest.rank <= level {
    invariant @tied.size <= level and is_heap(@tied.items(), is_later)
    invariant every higher: Positive {
      every date: Moment {
        if higher > level {
          count_ranked_by(@above.items(), higher, date)
            == count_ranked_by((old @above).items(), higher, date)
        }
      }
    }

    invariant every date: Moment {
      count_until(@tied.items(), date) == min(
        level,
        count_ranked_by((old @above).items(), level, date)
          - count_ranked_by(@above.items(), level, date),
      )
    }

    if lowest.rank == level { keep_earliest(edit @tied, lowest.at, level) }
    @above.pop(ranks_lower)
  }

  @level = level
}

// Adds a time, and keeps only the `count` earliest.
fn keep_earliest(edit times: Heap<Moment>, at: Moment, count: Int) {
  proved require times.size <= count and is_heap(times.items(), is_later)

  claim times.size <= count and is_heap(times.items(), is_later)
  claim every date: Moment {
    count_until(times.items(), date)
      == min(count, count_until((old times).items(), date) + Int(at <= date))
  }

  if times.size < count {
    times.push(at, is_later)
  } else if times.peek() is some(latest) and at < latest {
    times.replace_first(at, is_later)
  }
}

fn keep_all_earliest(edit times: Heap<Moment>, more: [Moment], count: Int) {
  proved require times.size <= count and is_heap(times.items(), is_later)

  claim times.size <= count and is_heap(times.items(), is_later)
  claim every date: Moment {
    count_until(times.items(), date)
      == min(count, count_until((old times).items(), date) + count_until(more, date))
  }

  for at in more { keep_earliest(edit times, at, count) }
}
