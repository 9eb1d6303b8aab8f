test "scores that can no longer matter are discarded" {
  var scores = Scores.new()
  for n in 0..10_000 { scores.add(n % 50) }
  expect scores.level() == 49 and scores.pool.above.size == 0
}
