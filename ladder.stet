// A level that's kept up to date as items rise in rank. It only counts the items at each rank above
// the level, so a change takes constant time.

part proofs/ladder

import ./overflow { Overflow }
import ./scale { Positive }

pub type Ladder {
  pub readonly level: Int,
  // How many items count toward the next level.
  pub readonly ahead: Int,
  // How many of those have each rank.
  pub readonly counters: Map<Int, Int>,
}
  claim 0 <= @ahead <= @level and @ahead == @counters.values().sum()
  claim every rank, count in @counters { rank > @level and count > 0 }

// How many items have this rank or a higher one. It's only meaningful above the level.
pub spec fn Ladder.at_least(self, rank: Int) -> Int { sum_from(@counters, rank) }

spec fn sum_from(counters: Map<Int, Int>, rank: Int) -> Int {
  counters.entry_list().sum(entry => if entry.key >= rank { entry.value } else { 0 })
}

// Works out `at_least`, in one pass through the counters.
pub fn Ladder.count_at_least(self, rank: Int) -> Int { add_up_from(@counters, rank) }

fn add_up_from(counters: Map<Int, Int>, lowest: Int) -> Int {
  claim result == sum_from(counters, lowest)

  var items = 0
  for rank, count in counters {
    if rank >= lowest { items += count }
  }

  items
}

pub fn Ladder.new() -> Ladder {
  claim result.level == 0 and every rank: Positive { result.at_least(rank) == 0 }

  Ladder { level: 0, ahead: 0, counters: Map() }
}

// Moves one item up, which raises the level by one at most. A new item comes from rank 0.
pub fn Ladder.lift(edit self, from: Int, to: Int) {
  require from <= to

  spec ahead = old @ahead + Int(from <= old @level < to)

  claim if ahead > old @level {
    @level == old @level + 1
  } else {
    @level == old @level and @ahead == ahead
  }

  claim @level == old @level or (old self).at_least(@level) + Int(from < @level <= to) >= @level
  claim every rank, _ in @counters { rank == to or (old @counters).has(rank) }
  claim every higher: Positive {
    if higher > @level {
      @at_least(higher) == (old self).at_least(higher) + Int(from < higher <= to)
    }
  }

  if to <= @level or to == from { return }
  if from <= @level {
    @ahead += 1
  } else {
    edit count = @counters.get(from) else panic("each item above the level is counted")
    count -= 1
    if count == 0 { @counters.swap_remove(from) }
  }

  @counters.increment(to)
  if @ahead > @level {
    @level += 1
    if @counters.swap_remove(@level) is some(count) { @ahead -= count }
  }
}

// Adds another ladder's items. The time that it takes depends on how many ranks they have, and not
// on how far the level rises.
pub fn Ladder.merge(edit self, other: Ladder) fails Overflow {
  spec start = max(old @level, other.level)

  claim fails == (old @ahead + other.ahead > Int.max_value())
  claim if fails { identical(self, old self) } else { @level >= start }
  claim every rank, _ in @counters { (old @counters).has(rank) or other.counters.has(rank) }
  claim if other.level == 0 { @level == old @level }
  claim if succeeds and @level > start {
    (old self).at_least(@level) + other.at_least(@level) >= @level
  }

  claim if succeeds {
    every higher: Positive {
      if higher > @level {
        @at_least(higher) == (old self).at_least(higher) + other.at_least(higher)
      }
    }
  }

  items = @ahead.checked_add(other.ahead) else fail Overflow {}
  add_counters(edit @counters, other.counters)
  level = highest_level(@counters, max(@level, other.level), items)
  @counters.retain((rank, _) => rank > level)
  @level = level
  @ahead = @counters.values().sum()
}

fn add_counters(edit counters: Map<Int, Int>, more: Map<Int, Int>) {
  proved require (every _, count in counters { count > 0 }) and every _, count in more { count > 0 }

  claim every rank, count in counters { count > 0 and ((old counters).has(rank) or more.has(rank)) }
  claim counters.values().sum() == (old counters).values().sum() + more.values().sum()
  claim every rank: Positive {
    sum_from(counters, rank) == sum_from(old counters, rank) + sum_from(more, rank)
  }

  for done in 0..more.size {
    invariant every rank, count in counters {
      count > 0 and ((old counters).has(rank) or more.has(rank))
    }

    invariant counters.values().sum() == (old counters).values().sum() + more.values()[..done].sum()
    invariant every rank: Positive {
      sum_from(counters, rank)
        == sum_from(old counters, rank)
          + more.entry_list()[..done].sum(entry => if entry.key >= rank { entry.value } else { 0 })
    }

    counters.get_or_insert(more.key_at(done), 0) += more.value_at(done)
  }
}

// Returns the highest level that the counted items reach, or `start` if that's higher.
fn highest_level(counters: Map<Int, Int>, start: Int, items: Int) -> Int {
  proved require start >= 0 and items == counters.values().sum()
  proved require every _, count in counters { count > 0 }

  claim result == start or (result > start and sum_from(counters, result) >= result)
  claim sum_from(counters, result + 1) <= result

  var low = start, high = max(start, items)
  while low < high {
    // The level `low` has been reached.
    invariant low == start or (low > start and sum_from(counters, low) >= low)

    // The one after `high` hasn't.
    invariant low <= high and sum_from(counters, high + 1) <= high

    middle = high - (high - low) / 2
    if add_up_from(counters, middle) >= middle { low = middle } else { high = middle - 1 }
  }

  low
}
