import system { FakeStdout }

test "the demo prints each level, and what the next one takes" {
  set_time_limit(120s)
  var stdout = FakeStdout.new()
  with Console = edit stdout {
    cyclist()
    scholar()
    crowd()
  }

  expect stdout.out.utf8_lossy().lines() == [
    "Eddington number: 5",
    "  reached at 2026-06-09T18:00:00.000Z",
    "  for 6, ride 6 miles on 2 more days",
    "w-index: 2",
    "  3 takes 11 more citations",
    "    3 of Owls",
    "    8 of Bats",
    "A million scores: level 500000, sketched as 499712",
  ]
}
