// The time of each key's latest increment, so that a closing needn't search the history.

// A key is known by its position in the totals. A Map would copy every key and slow every add, even
// in a tally that never closes one.
pub type Latest { pub readonly times: List<Moment?> }

pub fn Latest.new() -> Latest { Latest { times: [] } }

// Whether the key at a position has an increment later than a moment. One that has no position has
// no increments.
pub fn Latest.is_after(self, position: Int?, at: Moment) -> Bool {
  position is some(place) and @times.get(place) is some(some(latest)) and latest > at
}

// Notes an increment to the key at a position.
pub fn Latest.record(edit self, position: Int, at: Moment) {
  claim @times.size == max(old @times.size, position + 1)
  claim every place: Int {
    every date: Moment {
      @is_after(place, date)
        == ((old self).is_after(place, date) or (place == position and at > date))
    }
  }

  @times.grow_to(position + 1, none)
  @times[position] = max(@times[position] else at, at)
}

// Notes the times that `other` has for the keys of `theirs`, which have been added to `ours`.
pub fn Latest.merge<K: Key>(edit self, ours: Map<K, Int>, other: Latest, theirs: Map<K, Int>) {
  claim @times.size <= max(old @times.size, ours.size)
  claim every key: K {
    every date: Moment {
      @is_after(ours.position(key), date)
        == ((old self).is_after(ours.position(key), date)
          or other.is_after(theirs.position(key), date))
    }
  }

  for place, time in other.times {
    invariant @times.size <= max(old @times.size, ours.size)
    invariant every key: K {
      every date: Moment {
        @is_after(ours.position(key), date)
          == ((old self).is_after(ours.position(key), date)
            or (theirs.position(key) is some(done) and done < place and other.is_after(done, date)))
      }
    }

    position = ours.position(theirs.key_at(place)) else panic("their keys have been added")
    if time is some(at) { @record(position, at) }
  }
}
