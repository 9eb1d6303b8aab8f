import random

test "each total that ties for the last places wins about as often as the others" {
  totals = Map.of([0, 1, 2, 3, 4, 5], key => (key, [5, 5, 9, 5, 1, 5][key]))
  var lots = random.new(1), wins = [0; 6]
  for _ in 0..1000 {
    for key, _ in highest(totals, 2, edit lots) { wins[key] += 1 }
  }

  expect wins[2] == 1000 and wins[4] == 0
  expect [0, 1, 3, 5].all(key => 200 < wins[key] < 300)
}
