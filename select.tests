test "the number at a position is the one that a sort puts there" (numbers: List<Int>) {
  for n, number in numbers.sorted() { expect nth_lowest(numbers, n) == number }
}
