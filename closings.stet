// The rule on being too late: a closed key never has an increment later than its closing. An add, a
// closing or a merge could each break it, and this module refuses all three.

part proofs/closings

import ./increments { Increment }

// The call would leave a key with an increment that's later than its closing. It doesn't hold the
// key, since a function could then fail with it for only one type of key.
pub data TooLate {}

pub TooLate is Shown {
  fn text(self) -> Text { "a key would have an increment later than its closing" }
}

pub spec fn has_increment_after<K: Key>(history: [Increment<K>], key: K, at: Moment) -> Bool {
  any increment in history { increment.key == key and increment.at > at }
}

// Whether no closed key has an increment later than its closing.
pub spec fn is_on_time<K: Key>(history: [Increment<K>], closed: Map<K, Moment>) -> Bool {
  every increment in history {
    if closed.get(increment.key) is some(closing) { increment.at <= closing }
  }
}

pub spec fn earlier(a: Moment?, b: Moment?) -> Moment? {
  if a is some(first) and b is some(second) { min(first, second) } else { a else b }
}

// Some methods take the tally's totals, which they only use to find a key's position.
pub type Closings<K: Key + Copy + Owned> {
  // When each closed key was closed. It needn't be among the totals.
  pub readonly closed: Map<K, Moment>,
  key_times: KeyTimes,
  // Every increment that was accepted or merged in. Only proofs have this list.
  pub readonly history: ProofOnly<List<Increment<K>>>,
}
  claim is_on_time(@history, @closed)

// Whether the time at each key's position in the totals is that of its last increment.
pub spec fn Closings.follows(self, totals: Map<K, Int>) -> Bool {
  @key_times.times.size <= totals.size and every key: K {
    every at: Moment {
      @key_times.is_after(totals.position(key), at) == has_increment_after(@history, key, at)
    }
  }
}

// Whether each side's increments are on time for the other's closings.
pub spec fn Closings.can_merge(self, other: Closings<K>) -> Bool {
  is_on_time(@history, other.closed) and is_on_time(other.history, @closed)
}

pub fn Closings.new() -> Closings<K> {
  Closings { closed: Map(), key_times: KeyTimes { times: [] }, history: proof_only([]) }
}

// Refuses an increment that's later than its key's closing.
pub fn Closings.check_add(self, key: K, at: Moment) fails TooLate {
  if @closed.get(key) is some(closing) and at > closing { fail TooLate {} }
}

// Notes an increment that was accepted, to the key at a position in the totals.
pub fn Closings.record(edit self, position: Int, added: Increment<K>) {
  proved require is_on_time([added], @closed)

  @key_times.record(position, added.at)
  @history = proof_only(@history + [added])
}

// Closes a key at a moment, unless it was closed earlier. Refuses if it has a later increment.
pub fn Closings.close(edit self, totals: Map<K, Int>, key: K, at: Moment) fails TooLate {
  proved require @follows(totals)

  claim identical(self, Closings<K> { ..old self, closed: @closed })

  if @is_late(totals, key, at) { fail TooLate {} }
  close_by(edit @closed, key, at)
}

// Refuses a merge if a key has an increment on one side that's later than its closing on the other.
pub fn Closings.check_merge(self, ours: Map<K, Int>, other: Closings<K>, theirs: Map<K, Int>)
    fails TooLate {
  proved require @follows(ours) and other.follows(theirs)

  if @late_key(ours, other, theirs) is not none { fail TooLate {} }
}

// Returns such a key, or none if there isn't one.
pub fn Closings.late_key(self, ours: Map<K, Int>, other: Closings<K>, theirs: Map<K, Int>) -> K? {
  proved require @follows(ours) and other.follows(theirs)

  claim (result is none) == @can_merge(other)
  claim if result is some(key) {
    (other.closed.get(key) is some(closing) and has_increment_after(@history, key, closing))
      or (@closed.get(key) is some(closing) and has_increment_after(other.history, key, closing))
  }

  // Both loops go through the keys of `other`, so that a small merge into a large tally is quick.
  for key, closing in other.closed {
    if @is_late(ours, key, closing) { return key }
  }

  for key, _ in theirs {
    if @closed.get(key) is some(closing) and other.is_late(theirs, key, closing) { return key }
  }

  none
}

// Takes in the closings and times of `other`, once the keys of `theirs` have been added to `ours`.
pub fn Closings.merge(edit self, ours: Map<K, Int>, other: Closings<K>, theirs: Map<K, Int>) {
  proved require @can_merge(other)

  claim @history == old @history + other.history
  claim every key: K {
    @closed.get(key) == earlier((old @closed).get(key), other.closed.get(key))
  }

  @key_times.merge(ours, other.key_times, theirs)
  close_all(edit @closed, other.closed)

  // This step keeps the search short, since an importer's release repeats it for its type of key.
  proof merged_sides_are_on_time(@history, old @closed, other.history, other.closed, @closed)
  @history = proof_only(@history + other.history)
}

// Whether a key has an increment that's later than a closing.
fn Closings.is_late(self, totals: Map<K, Int>, key: K, closing: Moment) -> Bool {
  @key_times.is_after(totals.position(key), closing)
}

fn close_by<K: Key + Copy + Owned>(edit closed: Map<K, Moment>, key: K, at: Moment) {
  claim closed.get(key) == earlier((old closed).get(key), at)
  claim every other: K { other == key or closed.get(other) == (old closed).get(other) }

  edit closing = closed.get_or_insert(key, at)
  closing = min(closing, at)
}

fn close_all<K: Key + Copy + Owned>(edit closed: Map<K, Moment>, more: Map<K, Moment>) {
  claim every key: K {
    closed.get(key) == earlier((old closed).get(key), more.get(key))
  }

  for key, at in more { close_by(edit closed, key, at) }
}

// The time of each key's last increment, so that a closing needn't search the history. A key is
// known by its position in the totals. A Map would copy every key and slow every add, even in a
// tally that never closes one.
type KeyTimes { times: List<Moment?> }

// Whether the key at a position has an increment later than a moment. One that has no position has
// no increments.
fn KeyTimes.is_after(self, position: Int?, at: Moment) -> Bool {
  position is some(place) and @times.get(place) is some(some(last)) and last > at
}

// Notes an increment to the key at a position.
fn KeyTimes.record(edit self, position: Int, at: Moment) {
  claim @times.size == max(old @times.size, position + 1)
  claim every place: Int {
    every date: Moment {
      @is_after(place, date)
        == ((old self).is_after(place, date) or (place == position and at > date))
    }
  }

  @times.grow_to(position + 1, none)
  @times[position] = max(@times[position] else at, at)
}

// Notes the times that `other` has for the keys of `theirs`, which have been added to `ours`.
fn KeyTimes.merge<K: Key>(edit self, ours: Map<K, Int>, other: KeyTimes, theirs: Map<K, Int>) {
  claim @times.size <= max(old @times.size, ours.size)
  claim every key: K {
    every date: Moment {
      @is_after(ours.position(key), date)
        == ((old self).is_after(ours.position(key), date)
          or other.is_after(theirs.position(key), date))
    }
  }

  for place, time in other.times {
    invariant @times.size <= max(old @times.size, ours.size)
    invariant every key: K {
      every date: Moment {
        @is_after(ours.position(key), date)
          == ((old self).is_after(ours.position(key), date)
            or (theirs.position(key) is some(done) and done < place and other.is_after(done, date)))
      }
    }

    position = ours.position(theirs.key_at(place)) else panic("their keys have been added")
    if time is some(at) { @record(position, at) }
  }
}
