// A level that's kept up to date as items rise in rank. It only counts the items at each rank above
// the level, so a change takes constant time.

import ./scale { Positive }

pub type Ladder {
  pub readonly level: Int,
  // How many items count toward the next level.
  pub readonly ahead: Int,
  // How many of those have each rank.
  counts: Map<Int, Int>,
}
  claim 0 <= @ahead <= @level and @ahead == @counts.values().sum()
  claim every rank, count in @counts { rank > @level and count > 0 }

// How many items have this rank or a higher one. It's only meaningful above the level.
pub spec fn Ladder.at_least(self, rank: Int) -> Int {
  @counts.entry_list().sum(entry => if entry.key >= rank { entry.value } else { 0 })
}

pub fn Ladder.new() -> Ladder {
  claim result.level == 0 and every rank: Positive { result.at_least(rank) == 0 }

  Ladder { level: 0, ahead: 0, counts: Map() }
}

// Moves one item up, which raises the level by one at most. A new item comes from rank 0.
pub fn Ladder.lift(edit self, from: Int, to: Int) {
  require from <= to

  claim @level >= old @level
  claim @level == old @level or (old self).at_least(@level) + Int(from < @level <= to) >= @level
  claim every higher: Positive {
    if higher > @level {
      @at_least(higher) == (old self).at_least(higher) + Int(from < higher <= to)
    }
  }

  if to <= @level or to == from { return }
  if from <= @level {
    @ahead += 1
  } else {
    edit count = @counts.get(from) else panic("each item above the level is counted")
    count -= 1
    if count == 0 { @counts.swap_remove(from) }
  }

  @counts.increment(to)
  if @ahead > @level {
    @level += 1
    if @counts.swap_remove(@level) is some(count) { @ahead -= count }
  }
}

// Since fewer items are ahead than the next level needs, no higher level has been reached.
pub proof fn Ladder.ahead_is_the_most(self) {
  claim @at_least(@level + 1) == @ahead
  claim every rank: Positive { 0 <= @at_least(rank) <= @ahead }
}
