// Finds numbers by their place in a sorted order, in time in proportion to how many there are.

import sorted

// Returns the number that a sort would put at position `n`.
pub fn nth_lowest(take numbers: List<Int>, n: Int) -> Int {
  require 0 <= n < numbers.size

  claim (old numbers).has(result)
  claim (old numbers).count(x => x < result) <= n < (old numbers).count(x => x <= result)

  sorted.select_nth(edit numbers, n, (a, b) => a < b)

  // The library doesn't claim the order of its answer. So that no proof has to trust it, an answer
  // that's out of order is sorted.
  if not is_split(numbers, n) { numbers.sort() }
  nth = numbers[n]
  prove is_permutation(numbers, old numbers)
  prove numbers[n..].count(x => x < nth) == 0
  prove numbers[..n + 1].count(x => x <= nth) == n + 1
  nth
}

fn is_split(numbers: [Int], n: Int) -> Bool {
  nth = numbers[n]
  numbers[..n].all(x => x <= nth) and numbers[n..].all(x => x >= nth)
}
