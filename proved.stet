// Laws that no single method can state. This file is only here for its proofs.

import ./eddington { TooLate }
import ./keyed_sketch { KeyedSketch }
import ./levels { Overflow, count_toward, has_done, is_level }
import ./scale { Positive, Scale }
import ./tallies { Tallies }
import ./totals { NegativeIncrement }

// The trackers' claims define a level by counting. This says that a full sort gives the same one:
// with the best score first, the level is the last place whose score meets that place's threshold.
pub proof fn level_matches_full_sort(scale: Scale, scores: [Int], sorted: [Int], level: Int) {
  require is_level(scale, scores, level), is_permutation(sorted, scores)
  require every later in 0..sorted.size {
    every earlier in 0..later { sorted[earlier] >= sorted[later] }
  }

  claim 0 <= level <= sorted.size
  claim level == 0 or scale.meets(sorted[level - 1], level)
  claim every place: Positive {
    if level < place <= sorted.size { not scale.meets(sorted[place - 1], place) }
  }

  if level > 0 { place_meets_if_enough_do(scale, sorted, level) }
  prove every place: Positive {
    if level < place <= sorted.size { not scale.meets(sorted[place - 1], place) }
  } by {
    place_meets_if_enough_do(scale, sorted, place)
  }
}

proof fn place_meets_if_enough_do(scale: Scale, sorted: [Int], place: Int) {
  require 1 <= place <= sorted.size
  require every later in 0..sorted.size {
    every earlier in 0..later { sorted[earlier] >= sorted[later] }
  }

  claim scale.meets(sorted[place - 1], place) == (count_toward(scale, sorted, place) >= place)
}

// Making the increments that a plan lists raises the level by one. `unused` supplies the new keys.
fn follow_plan<K: Key + Copy + Owned>(edit tallies: Tallies<K>, unused: [K], at: Moment)
    fails NegativeIncrement | TooLate<K> | Overflow {
  spec has_enough_keys = unused.size > (old tallies).level()
    and unused.all_distinct(key => key)
    and every key in unused { not (old tallies.totals).has(key) }

  claim if has_enough_keys and (old tallies).next() is not none {
    succeeds and tallies.level() == (old tallies).level() + 1
  }

  plan = tallies.cheapest_plan() else return
  for done, top_up in plan.top_ups {
    invariant has_done(plan.goal, done, tallies.level(), tallies.next())
    invariant every later in done..plan.top_ups.size {
      tallies.totals.get(plan.top_ups[later].key)
        == (old tallies.totals).get(plan.top_ups[later].key)
    }

    tallies.add(top_up.key, top_up.amount, at)
  }

  for done in 0..plan.new_keys {
    invariant if has_enough_keys {
      has_done(plan.goal, plan.top_ups.size + done, tallies.level(), tallies.next())
    }

    invariant if has_enough_keys {
      every later in done..unused.size { not tallies.totals.has(unused[later]) }
    }

    tallies.add(unused[done], max(plan.goal.threshold, 0), at)
  }
}

// Generic code is proved for the types that it's used with, so this uses it with Int and Text keys.
pub fn use_common_keys(scale: Scale, number: Int, name: Text, amount: Int, at: Moment) {
  use_key<Int>(scale, number, amount, at) catch _ {}
  use_key<Text>(scale, name, amount, at) catch _ {}
}

fn use_key<K: Key + Copy + Owned>(scale: Scale, key: K, amount: Int, at: Moment) {
  var tallies = Tallies<K>.new(scale), sketch = KeyedSketch<K>.new(scale)
  tallies.add(key, amount, at)
  tallies.close(key, at)
  tallies.merge(tallies)
  follow_plan(edit tallies, [key], at)
  sketch.add(key, amount, at)
  sketch.merge(sketch)
  _ = (
    tallies.level(),
    tallies.next(),
    tallies.goal_for(amount),
    tallies.cheapest_plan(),
    tallies.cheapest_plan_for(amount),
    tallies.reached_at(),
    tallies.total(key),
    tallies.closed_at(key),
    sketch.level(),
    sketch.reached_at(),
    sketch.next(),
    sketch.total(key),
  )
}
