// The exact level of a stream of finished scores, such as the miles of each day's ride.

import ./levels { Goal, count_toward, goal_after, is_goal, is_level, reaches }
import ./scale { Positive, Scale }

// Its memory grows with the level, and not with the number of scores.
pub type Scores {
  pub readonly scale: Scale,
  pool: Pool,
  // Every score that was ever added. Only proofs have this list.
  pub readonly seen: ProofOnly<List<Int>>,
}
  claim @pool.above.size <= @pool.level
  claim reaches(@scale, @seen, @pool.level)

  // No score that counts toward a higher level has been discarded.
  claim every higher: Positive {
    if higher > @pool.level {
      @pool.at_least(higher) == count_toward(@scale, @seen, higher)
    }
  }

pub fn Scores.new(scale: Scale = Scale.standard()) -> Scores {
  claim result.seen.is_empty() and identical(result.scale, scale)

  Scores { scale, pool: Pool { level: 0, above: Heap() }, seen: proof_only([]) }
}

pub fn Scores.add(edit self, score: Int) {
  claim @seen == old @seen + [score] and identical(@scale, old @scale)
  claim @level() >= (old self).level()

  @pool.offer(Kept { rank: @scale.rank(score) })
  @seen = proof_only(@seen + [score])
}

pub fn Scores.level(self) -> Int {
  claim is_level(@scale, @seen, result)

  @pool.level
}

// Returns what the next level requires, or none at the top of the scale. A finished score can't be
// raised, so the cheapest way there is `missing` new scores of exactly `threshold`.
pub fn Scores.next(self) -> Goal? {
  claim is_goal(@scale, @seen, @level(), result)

  goal_after(@scale, @pool.level, @pool.above.size)
}

type Kept { rank: Int }

fn ranks_lower(a: Kept, b: Kept) -> Bool { a.rank < b.rank }

// The scores that still matter. `above` has those that count toward a higher level, lowest first.
type Pool { level: Int, above: Heap<Kept> }
  claim @level >= 0
  claim is_heap(@above.items(), ranks_lower)
  claim every kept in @above.items() { kept.rank > @level }

spec fn Pool.at_least(self, rank: Int) -> Int { @above.items().count(kept => kept.rank >= rank) }

// Takes in one score, which raises the level by one at most.
fn Pool.offer(edit self, kept: Kept) {
  require @above.size <= @level

  claim @above.size <= @level and @level >= old @level
  claim @level == old @level or (old self).at_least(@level) + Int(kept.rank >= @level) >= @level
  claim every higher: Positive {
    if higher > @level {
      @at_least(higher) == (old self).at_least(higher) + Int(kept.rank >= higher)
    }
  }

  if kept.rank <= @level { return }
  @above.push(kept, ranks_lower)
  if @above.size > @level { @rise_to(@level + 1) }
}

// Moves up to a level, and discards the scores that count toward no higher one.
fn Pool.rise_to(edit self, level: Int) {
  require level > @level

  claim @level == level and @above.size <= old @above.size
  claim every higher: Positive {
    if higher > level { @at_least(higher) == (old self).at_least(higher) }
  }

  while @above.peek() is some(lowest) and lowest.rank <= level { @above.pop(ranks_lower) }
  @level = level
}
