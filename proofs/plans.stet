// Why nothing is cheaper than a plan. Take the price of its dearest top-up. Bringing any key to the
// threshold costs that price, less a saving if the key is nearer than that. No increments can save
// more than all the savings that there are, and the plan takes every one.

part of plans

// A closed key that's short of the threshold can't be brought there, so it saves nothing.
spec fn saving<K: Key>(
  entry: MapEntry<K, Int>,
  closed: Map<K, Moment>,
  threshold: Int,
  price: Int,
) -> Int {
  if entry.value >= threshold {
    price
  } else if closed.has(entry.key) {
    0
  } else {
    max(price - (threshold - entry.value), 0)
  }
}

spec fn takes_every_saving<K: Key + Owned>(
  top_ups: [TopUp<K>],
  entries: [MapEntry<K, Int>],
  closed: Map<K, Moment>,
  threshold: Int,
  price: Int,
) -> Bool {
  entries.sum(entry => saving(entry, closed, threshold, price))
    == price * (entries.count(entry => entry.value >= threshold) + top_ups.size)
      - top_ups.sum(top_up => top_up.amount)
}

proof fn growth_costs_the_price<K: Key>(
  totals: Map<K, Int>,
  closed: Map<K, Moment>,
  later: Map<K, Int>,
  threshold: Int,
  price: Int,
) {
  require can_grow_into(totals, closed, later), 0 <= price <= max(threshold, 0)

  claim later.values().sum() - totals.values().sum()
    >= price * count_reaching(later, threshold)
      - totals.entry_list().sum(entry => saving(entry, closed, threshold, price))

  rising_sum(totals.entry_list(), closed, later.entry_list(), threshold, price)
  savings_of_met_keys(later.entry_list(), closed, threshold, price)
}

proof fn savings_of_met_keys<K: Key>(
  entries: [MapEntry<K, Int>],
  closed: Map<K, Moment>,
  threshold: Int,
  price: Int,
) {
  require price >= 0

  claim entries.sum(entry => saving(entry, closed, threshold, price))
    >= price * entries.count(entry => entry.value >= threshold)
}

// What's left of each total after its saving. No increment to an open key lowers that.
spec fn unsaved<K: Key>(
  entries: [MapEntry<K, Int>],
  closed: Map<K, Moment>,
  threshold: Int,
  price: Int,
) -> Int {
  entries.sum(entry => entry.value - saving(entry, closed, threshold, price))
}

proof fn rising_sum<K: Key>(
  entries: [MapEntry<K, Int>],
  closed: Map<K, Moment>,
  later: [MapEntry<K, Int>],
  threshold: Int,
  price: Int,
) {
  require 0 <= price <= max(threshold, 0), entries.all_distinct(entry => entry.key)
  require every other in later { other.value >= 0 }
  require every entry in entries {
    any other in later { grows_into(entry, closed, other) }
  }

  decreases entries.size

  claim unsaved(entries, closed, threshold, price) <= unsaved(later, closed, threshold, price)

  if entries.last() is some(last)
      and later.find_where(other => grows_into(last, closed, other)) is some(at) {
    rising_sum(entries[..entries.size - 1], closed, later.without(at), threshold, price)
  }
}

spec fn grows_into<K: Key>(
  entry: MapEntry<K, Int>,
  closed: Map<K, Moment>,
  later: MapEntry<K, Int>,
) -> Bool {
  later.key == entry.key
    and if closed.has(entry.key) { later.value == entry.value } else { later.value >= entry.value }
}
