// Why nothing is cheaper than a plan. Take the price of its dearest top-up. Bringing any key to the
// threshold costs that price, less a saving if the key is nearer than that. No increments can save
// more than all the savings that there are, and the plan takes every one.

part of plans

spec fn saving(shortfall: Int, price: Int) -> Int { max(price - max(shortfall, 0), 0) }

spec fn takes_every_saving<K: Key + Owned>(
  top_ups: [TopUp<K>],
  totals: [Int],
  threshold: Int,
  price: Int,
) -> Bool {
  totals.sum(total => saving(threshold - total, price))
    == price * (totals.count(total => total >= threshold) + top_ups.size)
      - top_ups.sum(top_up => top_up.amount)
}

proof fn growth_costs_the_price<K: Key>(
  totals: Map<K, Int>,
  later: Map<K, Int>,
  threshold: Int,
  price: Int,
) {
  require can_grow_into(totals, later), 0 <= price <= max(threshold, 0)

  claim later.values().sum() - totals.values().sum()
    >= price * count_from(later, threshold)
      - totals.values().sum(total => saving(threshold - total, price))

  rising_sum(totals.entry_list(), later.entry_list(), threshold, price)
  savings_of_met_keys(later.values(), threshold, price)
}

proof fn savings_of_met_keys(totals: [Int], threshold: Int, price: Int) {
  require price >= 0

  claim totals.sum(total => saving(threshold - total, price))
    >= price * totals.count(total => total >= threshold)
}

// What's left of each total after its saving. No increment lowers that.
spec fn unsaved<K: Key>(entries: [MapEntry<K, Int>], threshold: Int, price: Int) -> Int {
  entries.sum(entry => entry.value - saving(threshold - entry.value, price))
}

proof fn rising_sum<K: Key>(
  entries: [MapEntry<K, Int>],
  later: [MapEntry<K, Int>],
  threshold: Int,
  price: Int,
) {
  require 0 <= price <= max(threshold, 0), entries.all_distinct(entry => entry.key)
  require every other in later { other.value >= 0 }
  require every entry in entries {
    any other in later { other.key == entry.key and other.value >= entry.value }
  }

  decreases entries.size

  claim unsaved(entries, threshold, price) <= unsaved(later, threshold, price)

  if entries.last() is some(last)
      and later.find_where(other => other.key == last.key and other.value >= last.value)
        is some(at) {
    rising_sum(entries[..entries.size - 1], later.without(at), threshold, price)
  }
}
