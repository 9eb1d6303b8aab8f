// The exact level of a stream of finished scores, such as the miles of each day's ride.

import sorted
import ./levels { Goal, count_toward, goal_after, is_goal, is_level, reaches }
import ./scale { DifferentScales, Positive, Scale }

// Its memory grows with the level, and not with the number of scores.
pub type Scores {
  pub readonly scale: Scale,
  pool: Pool,
  // Every score that was ever added. Only proofs have this list.
  pub readonly seen: ProofOnly<List<Int>>,
}
  claim @pool.above.size <= @pool.level
  claim reaches(@scale, @seen, @pool.level)

  // No score that counts toward a higher level has been discarded.
  claim every higher: Positive {
    if higher > @pool.level {
      @pool.at_least(higher) == count_toward(@scale, @seen, higher)
    }
  }

pub fn Scores.new(scale: Scale = Scale.standard()) -> Scores {
  claim result.seen.is_empty() and identical(result.scale, scale)

  Scores { scale, pool: Pool { level: 0, above: Heap(), tied: Heap() }, seen: proof_only([]) }
}

// Adds a score that was finished at the time `at`. Scores may come in any order.
pub fn Scores.add(edit self, score: Int, at: Moment) {
  claim @seen == old @seen + [score] and identical(@scale, old @scale)
  claim @level() >= (old self).level()

  @pool.offer(Kept { rank: @scale.rank(score), at })
  @seen = proof_only(@seen + [score])
}

// Adds all the scores that `other` has seen. A score that both have seen counts twice.
pub fn Scores.merge(edit self, other: Scores) fails DifferentScales {
  claim fails == (old @scale != other.scale)
  claim if fails { identical(self, old self) }
  claim if succeeds {
    @seen == old @seen + other.seen and identical(@scale, old @scale)
  }

  claim if succeeds { @level() >= max((old self).level(), other.level()) }

  if @scale != other.scale { fail DifferentScales {} }
  @pool.merge(other.pool)
  @seen = proof_only(@seen + other.seen)
}

pub fn Scores.level(self) -> Int {
  claim is_level(@scale, @seen, result)

  @pool.level
}

// Returns when the level was reached, or none at level 0. That's the time of the score that would
// have completed it if all of them had come in order. It takes time in proportion to the level.
pub fn Scores.reached_at(self) -> Moment? {
  if @pool.level == 0 { return none }
  var times = @pool.above.unordered().map(kept => kept.at)
  times.extend(@pool.tied.unordered())
  sorted.select_nth(edit times, @pool.level - 1, (a, b) => a < b)
  times[@pool.level - 1]
}

// Returns what the next level requires, or none at the top of the scale. A finished score can't be
// raised, so the cheapest way there is `missing` new scores of exactly `threshold`.
pub fn Scores.next(self) -> Goal? {
  claim is_goal(@scale, @seen, @level(), result)

  goal_after(@scale, @pool.level, @pool.above.size)
}

type Kept { rank: Int, at: Moment }

fn ranks_lower(a: Kept, b: Kept) -> Bool { a.rank < b.rank }

fn is_later(a: Moment, b: Moment) -> Bool { a > b }

// What still matters of the scores.
type Pool {
  level: Int,
  // The scores that count toward a higher level, lowest first.
  above: Heap<Kept>,
  // The times of the earliest scores that count toward this level and no higher one, latest first.
  // They only serve to date the level.
  tied: Heap<Moment>,
}
  claim @level >= 0
  claim is_heap(@above.items(), ranks_lower)
  claim every kept in @above.items() { kept.rank > @level }

spec fn count_from(scores: [Kept], rank: Int) -> Int { scores.count(kept => kept.rank >= rank) }

spec fn Pool.at_least(self, rank: Int) -> Int { count_from(@above.items(), rank) }

// Takes in one score, which raises the level by one at most.
fn Pool.offer(edit self, kept: Kept) {
  require @above.size <= @level

  claim @above.size <= @level and @level >= old @level
  claim @level == old @level or (old self).at_least(@level) + Int(kept.rank >= @level) >= @level
  claim every higher: Positive {
    if higher > @level {
      @at_least(higher) == (old self).at_least(higher) + Int(kept.rank >= higher)
    }
  }

  if kept.rank == @level { keep_earliest(edit @tied, kept.at, @level) }
  if kept.rank <= @level { return }
  @above.push(kept, ranks_lower)
  if @above.size > @level { @rise_to(@level + 1) }
}

// Whatever either pool has discarded is no use above the higher of their levels, so start there.
fn Pool.merge(edit self, other: Pool) {
  require @above.size <= @level

  spec start = max(old @level, other.level)

  claim @above.size <= @level and @level >= start
  claim @level == start or (old self).at_least(@level) + other.at_least(@level) >= @level
  claim every higher: Positive {
    if higher > @level {
      @at_least(higher) == (old self).at_least(higher) + other.at_least(higher)
    }
  }

  if other.level > @level { @rise_to(other.level) }
  if other.level == @level {
    for at in other.tied.unordered() { keep_earliest(edit @tied, at, @level) }
  }

  for done, kept in other.above.unordered() {
    invariant every higher: Positive {
      if higher > @level {
        @at_least(higher)
          == (old self).at_least(higher) + count_from(other.above.items()[..done], higher)
      }
    }

    @offer(kept)
  }
}

// Moves up to a level, and discards the scores that count toward no higher one.
fn Pool.rise_to(edit self, level: Int) {
  require level > @level

  claim @level == level and @above.size <= old @above.size
  claim every higher: Positive {
    if higher > level { @at_least(higher) == (old self).at_least(higher) }
  }

  @tied.clear()
  while @above.peek() is some(lowest) and lowest.rank <= level {
    if lowest.rank == level { keep_earliest(edit @tied, lowest.at, level) }
    @above.pop(ranks_lower)
  }

  @level = level
}

// Adds a time, and keeps only the `count` earliest.
fn keep_earliest(edit times: Heap<Moment>, at: Moment, count: Int) {
  if times.size < count {
    times.push(at, is_later)
  } else if times.peek() is some(latest) and at < latest {
    times.replace_first(at, is_later)
  }
}
