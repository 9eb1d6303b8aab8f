// A closed key takes no increment that's later than its closing.

part proofs/closings

import ./increments { Increment }

// The call would leave a key with an increment that's later than its closing. It doesn't hold the
// key, since a function could then fail with it for only one type of key.
pub data TooLate {}

pub TooLate is Shown {
  fn text(self) -> Text { "a key would have an increment later than its closing" }
}

pub spec fn has_increment_after<K: Key>(history: [Increment<K>], key: K, at: Moment) -> Bool {
  any increment in history { increment.key == key and increment.at > at }
}

// Whether no closed key has an increment later than its closing.
pub spec fn is_on_time<K: Key>(history: [Increment<K>], closed: Map<K, Moment>) -> Bool {
  every increment in history {
    if closed.get(increment.key) is some(closing) { increment.at <= closing }
  }
}

pub spec fn earlier(a: Moment?, b: Moment?) -> Moment? {
  if a is some(first) and b is some(second) { min(first, second) } else { a else b }
}

// Closes a key at a moment, unless it was closed earlier.
pub fn close_by<K: Key + Copy + Owned>(edit closed: Map<K, Moment>, key: K, at: Moment) {
  claim closed.get(key) == earlier((old closed).get(key), at)
  claim every other: K { other == key or closed.get(other) == (old closed).get(other) }

  edit closing = closed.get_or_insert(key, at)
  closing = min(closing, at)
}

pub fn close_all<K: Key + Copy + Owned>(edit closed: Map<K, Moment>, more: Map<K, Moment>) {
  claim every key: K {
    closed.get(key) == earlier((old closed).get(key), more.get(key))
  }

  for key, at in more { close_by(edit closed, key, at) }
}
