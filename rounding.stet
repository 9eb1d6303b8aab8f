// How a sketch rounds its ranks.

part proofs/rounding

import ./scale { Positive }

// Rounds down to a multiple of a power of two, which leaves `precision` values between any rank and
// twice that rank.
pub fn round_down(rank: Positive, precision: Positive) -> Int {
  claim result <= rank and (rank - result) * precision < rank
  claim is_round(result, precision) and result == rounded(rank, precision)

  rank - rank % step_at(rank, precision)
}

// Returns the lowest rank that isn't rounded down below this one, or none if no Int is that high.
pub fn round_up(rank: Positive, precision: Positive) -> Int? {
  claim if result is some(higher) { higher >= rank and is_round(higher, precision) }
  claim every higher: Positive {
    if (higher - (rank - 1)) * precision >= higher { result is some(lowest) and lowest <= higher }
  }

  step = step_at(rank, precision)
  if rank % step == 0 { rank } else { (rank - rank % step).checked_add(step) }
}

// Returns how far apart the round ranks on each side of this one are.
fn step_at(rank: Positive, precision: Positive) -> Int {
  claim result == 1 or (result > 1 and result * precision <= rank)
  claim rank - rank % result == rounded(rank, precision)
  claim is_round(rank - rank % result, precision)
  claim is_round(rank - rank % result + result, precision)

  most = rank / precision
  var step = 1
  spec var bits = 0
  while step <= most / 2 {
    invariant bits >= 0 and step == 1 << bits and (step == 1 or step <= most)

    step *= 2
    spec bits += 1
  }

  proof doubles_are_round(rank / step, bits, precision)
  proof doubles_are_round(rank / step + 1, bits, precision)
  proof rounds_to_a_step(rank, bits, precision)
  step
}

// Whether a rank is a number below 2 * precision, times a power of two.
pub spec fn is_round(rank: Int, precision: Positive) -> Bool {
  decreases rank

  rank < 2 * precision or (rank % 2 == 0 and is_round(rank / 2, precision))
}

// The highest round rank that's no higher than this one.
pub spec fn rounded(rank: Int, precision: Positive) -> Int {
  decreases rank

  if rank < 2 * precision { rank } else { 2 * rounded(rank / 2, precision) }
}
