// Finds the lowest or highest few of a list, in time in proportion to its size.

import sorted

// Whether nothing ahead of position `n` belongs after it, and nothing after it belongs ahead.
pub spec fn is_split<T: Exact>(xs: [T], n: Int, before: fn(T, T) -> Bool) -> Bool {
  0 <= n < xs.size
    and (every x in xs[..n] { not before(xs[n], x) })
    and every x in xs[n..] { not before(x, xs[n]) }
}

// Puts at position `n` the item that a sort would, with the earlier items ahead of it.
pub fn split_at<T: Plain>(edit xs: List<T>, n: Int, before: fn(T, T) -> Bool) {
  require 0 <= n < xs.size

  claim is_permutation(xs, old xs) and is_split(xs, n, before)

  sorted.select_nth(edit xs, n, before)

  // The library doesn't claim the order of its answer. So that no proof has to trust it, an answer
  // that's out of order is sorted.
  is_in_order = xs[..n].all(x => not before(xs[n], x)) and xs[n..].all(x => not before(x, xs[n]))
  if not is_in_order { xs.sort_with(before) }
}
