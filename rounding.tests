expect [1, 7, 8, 9, 15, 16, 19, 1000].map(rank => round_down(rank, 4))
  == [1, 7, 8, 8, 14, 16, 16, 896]

expect round_down(Int.max_value(), 1) == 1 << 62
expect round_down(Int.max_value(), Int.max_value()) == Int.max_value()

test "ranks of every size round to few values" {
  precision = each(1, 3, 10)
  var values = Set<Int>()
  for shift in 0..54 {
    for rank in 1..1024 { values.add(round_down(rank << shift, precision)) }
  }

  // The ladder may have one more counter, just above its level.
  expect values.size + 1 <= 64 * precision
}
