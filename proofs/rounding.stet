// Why rounding keeps ranks in order, and leaves few different ones.

part of rounding

pub proof fn rounding_keeps_order(low: Int, high: Int, precision: Positive) {
  decreases high

  claim if low <= high { rounded(low, precision) <= rounded(high, precision) }
  claim rounded(high, precision) >= min(high, 2 * precision)

  if high >= 2 * precision { rounding_keeps_order(low / 2, high / 2, precision) }
}

pub proof fn round_ranks_stay(rank: Int, precision: Positive) {
  decreases rank

  claim if is_round(rank, precision) { rounded(rank, precision) == rank }

  if rank >= 2 * precision { round_ranks_stay(rank / 2, precision) }
}

proof fn rounds_to_a_step(rank: Int, bits: Int, precision: Positive) {
  require bits >= 0, 0 <= rank < 2 * precision * (1 << bits)
  require bits == 0 or rank >= precision * (1 << bits)
  decreases bits

  claim rounded(rank, precision) == rank - rank % (1 << bits)

  if bits > 0 { rounds_to_a_step(rank / 2, bits - 1, precision) }
}

proof fn doubles_are_round(small: Int, bits: Int, precision: Positive) {
  require 0 <= small <= 2 * precision, bits >= 0

  claim is_round(small * (1 << bits), precision)

  if bits > 0 { doubles_are_round(small, bits - 1, precision) }
}

// Numbers the round ranks in order: 1, 2, 3 and so on.
spec fn place(rank: Int, precision: Positive) -> Int {
  decreases rank

  claim result >= min(rank, 2 * precision)

  if rank < 2 * precision { rank } else { precision + place(rank / 2, precision) }
}

// The round ranks of an Int have places below 64 * precision. Those past the next level's are at
// least 2, which leaves places 0 and 1 for the next level and the top one.
pub proof fn few_counters(counters: Map<Int, Int>, level: Int, top: Int, precision: Positive) {
  require level >= 0,
    every rank, _ in counters {
      rank > level and (rank == level + 1 or rank == top or is_round(rank, precision))
    }

  claim counters.size <= 64 * precision

  ranks = counters.keys()
  prove every rank in ranks { place(rank, precision) < 64 * precision } by {
    places_are_few(rank, 62, precision)
  }

  prove every i in 0..ranks.size {
    every j in 0..i {
      counter_place(ranks[i], level, top, precision)
        != counter_place(ranks[j], level, top, precision)
    }
  } by {
    places_differ(ranks[i], ranks[j], precision)
  }

  pigeonhole_in_range(ranks, rank => counter_place(rank, level, top, precision), 0, 64 * precision)
}

spec fn counter_place(rank: Int, level: Int, top: Int, precision: Positive) -> Int {
  if rank == level + 1 { 0 } else if rank == top { 1 } else { place(rank, precision) }
}

proof fn places_are_few(rank: Int, bits: Int, precision: Positive) {
  require bits >= 0, 0 <= rank < 2 * (1 << bits)
  decreases bits

  claim place(rank, precision) < (bits + 2) * precision

  if bits > 0 { places_are_few(rank / 2, bits - 1, precision) }
}

proof fn places_differ(a: Int, b: Int, precision: Positive) {
  decreases a

  claim if a != b and is_round(a, precision) and is_round(b, precision) {
    place(a, precision) != place(b, precision)
  }

  if a >= 2 * precision and b >= 2 * precision { places_differ(a / 2, b / 2, precision) }
}
