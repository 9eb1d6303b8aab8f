test "scores that can no longer matter are discarded" {
  var scores = Scores.new()
  for n in 0..10_000 { scores.add(n % 50, Moment.from_seconds(-n)) }
  expect scores.level() == 49 and scores.pool.above.size == 0 and scores.pool.tied.size == 49
}
