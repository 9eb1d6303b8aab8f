// Laws that no single method can state. This file is only here for its proofs.

import ./keyed_sketch { KeyedSketch }
import ./levels { count_toward, is_level }
import ./scale { Positive, Scale }
import ./tallies { Tallies }

// The trackers' claims define a level by counting. This says that a full sort gives the same one:
// with the best score first, the level is the last place whose score meets that place's threshold.
pub proof fn level_matches_full_sort(scale: Scale, scores: [Int], sorted: [Int], level: Int) {
  require is_level(scale, scores, level), is_permutation(sorted, scores)
  require every later in 0..sorted.size {
    every earlier in 0..later { sorted[earlier] >= sorted[later] }
  }

  claim 0 <= level <= sorted.size
  claim level == 0 or scale.meets(sorted[level - 1], level)
  claim every place: Positive {
    if level < place <= sorted.size { not scale.meets(sorted[place - 1], place) }
  }

  if level > 0 { place_meets_if_enough_do(scale, sorted, level) }
  prove every place: Positive {
    if level < place <= sorted.size { not scale.meets(sorted[place - 1], place) }
  } by {
    place_meets_if_enough_do(scale, sorted, place)
  }
}

proof fn place_meets_if_enough_do(scale: Scale, sorted: [Int], place: Int) {
  require 1 <= place <= sorted.size
  require every later in 0..sorted.size {
    every earlier in 0..later { sorted[earlier] >= sorted[later] }
  }

  claim scale.meets(sorted[place - 1], place) == (count_toward(scale, sorted, place) >= place)
}

// Generic code is proved for the types that it's used with, so this uses it with Int and Text keys.
pub fn use_common_keys(scale: Scale, number: Int, name: Text, amount: Int, at: Moment) {
  use_key<Int>(scale, number, amount, at)
  use_key<Text>(scale, name, amount, at)
}

fn use_key<K: Key + Copy + Owned>(scale: Scale, key: K, amount: Int, at: Moment) {
  var tallies = Tallies<K>.new(scale), sketch = KeyedSketch<K>.new(scale)
  tallies.add(key, amount, at)
  tallies.merge(tallies)
  sketch.add(key, amount, at)
  sketch.merge(sketch)
  _ = (
    tallies.level(),
    tallies.next(),
    tallies.cheapest_plan(),
    tallies.reached_at(),
    sketch.level(),
    sketch.reached_at(),
    sketch.next(),
    sketch.total(key),
  )
}
