expect [1, 7, 8, 9, 15, 16, 19, 1000].map(rank => round_down(rank, 4))
  == [1, 7, 8, 8, 14, 16, 16, 896]

expect round_down(Int.max_value(), 1) == 1 << 62
expect round_down(Int.max_value(), Int.max_value()) == Int.max_value()

expect [1, 7, 8, 9, 15, 16, 17, 1000].filter_map(rank => round_up(rank, 4))
  == [1, 7, 8, 10, 16, 16, 20, 1024]

expect round_up(1 << 62, 1) == 1 << 62
expect round_up((1 << 62) + 1, 1) is none
expect round_up(Int.max_value(), Int.max_value()) == Int.max_value()

test "a rank rounds up to the lowest one that doesn't round down below it" (rank: Positive) {
  precision = each(1, 3, 100)
  if round_up(rank, precision) is some(higher) {
    expect round_down(higher, precision) >= rank
    expect higher == 1 or round_down(higher - 1, precision) < rank
  } else {
    expect round_down(Int.max_value(), precision) < rank
  }
}

test "ranks of every size round to few values" {
  precision = each(1, 3, 10)
  var values = Set<Int>()
  for shift in 0..54 {
    for rank in 1..1024 { values.add(round_down(rank << shift, precision)) }
  }

  // The ladder may have two more counters, for the next level and the top one. Rank 1 only has a
  // counter while it's the next level.
  expect values.size + 1 <= 64 * precision
}
