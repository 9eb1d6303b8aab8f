test "the item at the split is the one that a sort puts there" (items: List<i8>) {
  for n in 0..items.size {
    var xs = copy items
    split_at(edit xs, n, (a, b) => a < b)
    expect xs[n] == items.sorted()[n] and xs[..n].sorted() == items.sorted()[..n]
  }
}
