// Why a merge that's accepted leaves no increment later than a closing.

part of closings

// Two sides stay on time when they're merged, if each is on time for the closings of both.
proof fn merged_sides_are_on_time<K: Key>(
  our_history: [Increment<K>],
  ours: Map<K, Moment>,
  their_history: [Increment<K>],
  theirs: Map<K, Moment>,
  closed: Map<K, Moment>,
) {
  require is_on_time(our_history, ours), is_on_time(our_history, theirs)
  require is_on_time(their_history, ours), is_on_time(their_history, theirs)
  require every key: K { closed.get(key) == earlier(ours.get(key), theirs.get(key)) }

  claim is_on_time(our_history + their_history, closed)
}
