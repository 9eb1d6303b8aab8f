// Laws that no single method can state. This file is only here for its proofs.

import time { Date }
import ./closings { TooLate }
import ./keyed_sketch { KeyedSketch }
import ./levels { Goal, count_toward, is_goal_for, is_level, reaches }
import ./overflow { Overflow }
import ./scale { Positive, Scale }
import ./sketch { Sketch }
import ./tallies { Tallies }
import ./totals { NegativeIncrement, count_reaching }

// The trackers' claims define a level by counting. This says that a full sort gives the same one:
// with the best score first, the level is the last place whose score meets that place's threshold.
pub proof fn level_matches_full_sort(scale: Scale, scores: [Int], sorted: [Int], level: Int) {
  require is_level(scale, scores, level), is_permutation(sorted, scores)
  require every later in 0..sorted.size {
    every earlier in 0..later { sorted[earlier] >= sorted[later] }
  }

  claim 0 <= level <= sorted.size
  claim level == 0 or scale.meets(sorted[level - 1], level)
  claim every place: Positive {
    if level < place <= sorted.size { not scale.meets(sorted[place - 1], place) }
  }

  if level > 0 { place_meets_if_enough_do(scale, sorted, level) }
  prove every place: Positive {
    if level < place <= sorted.size { not scale.meets(sorted[place - 1], place) }
  } by {
    place_meets_if_enough_do(scale, sorted, place)
  }
}

proof fn place_meets_if_enough_do(scale: Scale, sorted: [Int], place: Int) {
  require 1 <= place <= sorted.size
  require every later in 0..sorted.size {
    every earlier in 0..later { sorted[earlier] >= sorted[later] }
  }

  claim scale.meets(sorted[place - 1], place) == (count_toward(scale, sorted, place) >= place)
}

// More finished scores reach a goal's level just when `missing` of them reach its threshold.
pub proof fn goal_is_just_enough(scale: Scale, scores: [Int], goal: Goal, more: [Int]) {
  require is_goal_for(scale, scores, goal.level, goal)

  claim reaches(scale, scores + more, goal.level)
    == (more.count(score => score >= goal.threshold) >= goal.missing)
}

// A sketch shows a level once it's given the scores that its goal asks for, whatever others come
// between them.
fn follow_goal(edit sketch: Sketch, level: Int, scores: [Int], at: Moment) {
  claim if (old sketch).goal_for(level) is some(goal)
      and scores.count(score => score >= goal.threshold) >= goal.missing {
    sketch.level() >= level
  }

  goal = sketch.goal_for(level) else return
  spec rank = sketch.scale.rank(goal.threshold)
  for done, score in scores {
    invariant sketch.counts(rank, level)
    invariant sketch.lacks(level)
      <= max((old sketch).lacks(level) - scores[..done].count(each => each >= goal.threshold), 0)

    sketch.add(score, at)
  }
}

// Making the increments that a plan lists gives the level that was named, unless the level was
// higher already. None of them is refused, whatever its time. `unused` supplies the new keys.
fn follow_plan<K: Key + Copy + Owned>(edit tallies: Tallies<K>, level: Int, unused: [K], at: Moment)
    fails NegativeIncrement | TooLate | Overflow {
  spec has_enough_keys = unused.size >= level
    and unused.all_distinct(key => key)
    and every key in unused {
      not (old tallies.totals).has(key) and (old tallies).closed_at(key) is none
    }

  claim if has_enough_keys and (old tallies).goal_for(level) is not none {
    succeeds and tallies.level() == max(level, (old tallies).level())
  }

  plan = tallies.cheapest_plan_for(level) else return
  spec counted = count_reaching(tallies.totals, plan.goal.threshold)
  for done, top_up in plan.top_ups {
    invariant done > 0 or tallies.level() == (old tallies).level()
    invariant count_reaching(tallies.totals, plan.goal.threshold) == counted + done
    invariant every later in done..plan.top_ups.size {
      tallies.totals.get(plan.top_ups[later].key)
        == (old tallies.totals).get(plan.top_ups[later].key)
    }

    tallies.add(top_up.key, top_up.amount, at)
  }

  for done in 0..plan.new_keys {
    invariant plan.goal.missing > 0 or tallies.level() == (old tallies).level()
    invariant if has_enough_keys {
      count_reaching(tallies.totals, plan.goal.threshold) == counted + plan.top_ups.size + done
    }

    invariant if has_enough_keys {
      every later in done..unused.size { not tallies.totals.has(unused[later]) }
    }

    tallies.add(unused[done], max(plan.goal.threshold, 0), at)
  }

  // Just `level` keys have reached its threshold, which is too few for a higher level.
  prove if has_enough_keys and plan.goal.missing > 0 { tallies.level() == level } by {
    prove counted == count_toward(tallies.scale, (old tallies.totals).values(), level)
    prove count_reaching(tallies.totals, plan.goal.threshold)
      == count_toward(tallies.scale, tallies.totals.values(), level)
    just_enough_make_the_level(tallies.scale, tallies.totals.values(), level, tallies.level())
  }
}

proof fn just_enough_make_the_level(scale: Scale, scores: [Int], named: Int, level: Int) {
  require named >= 1, count_toward(scale, scores, named) == named, is_level(scale, scores, level)

  claim level == named
}

// Generic code is proved for the types that it's used with, here and again in each importer's
// release. A Date is among these because its own rule, on the length of a month, slows the prover.
// It catches nothing, so it only compiles while no keyed call's failure depends on the type of key.
pub fn use_common_keys(scale: Scale, number: Int, name: Text, day: Date, amount: Int, at: Moment) {
  use_key<Int>(scale, number, amount, at)
  use_key<Text>(scale, name, amount, at)
  use_key<Date>(scale, day, amount, at)
}

fn use_key<K: Key + Copy + Owned>(scale: Scale, key: K, amount: Int, at: Moment) {
  var tallies = Tallies<K>.new(scale), sketch = KeyedSketch<K>.new(scale)
  tallies.add(key, amount, at)
  tallies.close(key, at)
  tallies.merge(tallies)
  follow_plan(edit tallies, amount, [key], at)
  sketch.add(key, amount, at)
  sketch.merge(sketch)
  _ = (
    tallies.level(),
    tallies.next(),
    tallies.goal_for(amount),
    tallies.cheapest_plan(),
    tallies.cheapest_plan_for(amount),
    tallies.reached_at(),
    tallies.total(key),
    tallies.closed_at(key),
    tallies.late_key(tallies),
    sketch.level(),
    sketch.reached_at(),
    sketch.next(),
    sketch.goal_for(amount),
    sketch.total(key),
    sketch.has_forgotten(),
  )
}
