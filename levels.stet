// What a level is, and what the next one requires. Every tracker shares these.

import ./scale { Positive, Scale }

// To reach `level`, `missing` more items each have to reach `threshold`.
pub data Goal { level: Int, threshold: Int, missing: Int }

pub data Overflow {}

pub Overflow is Shown {
  fn text(self) -> Text { "a total would be too large for an Int" }
}

// Returns the goal after `level`, when `ahead` items already count toward it.
internal fn goal_after(scale: Scale, level: Int, ahead: Int) -> Goal? {
  require 0 <= ahead <= level

  next = try level.checked_add(1)
  Goal { level: next, threshold: try scale.threshold(next), missing: next - ahead }
}

// How many of the scores count toward a level.
pub spec fn count_toward(scale: Scale, scores: [Int], level: Int) -> Int {
  scores.count(score => scale.meets(score, level))
}

pub spec fn reaches(scale: Scale, scores: [Int], level: Int) -> Bool {
  level == 0 or (level > 0 and count_toward(scale, scores, level) >= level)
}

// Whether this is the highest level that the scores reach.
pub spec fn is_level(scale: Scale, scores: [Int], level: Int) -> Bool {
  reaches(scale, scores, level) and every higher: Positive {
    if higher > level { not reaches(scale, scores, higher) }
  }
}

// Whether a goal says exactly what the scores lack for the level after `level`. Only a level that
// no score could count toward has no goal.
pub spec fn is_goal(scale: Scale, scores: [Int], level: Int, next: Goal?) -> Bool {
  if next is some(goal) {
    goal.level == level + 1
      and scale.exact_threshold(goal.level) == goal.threshold
      and goal.missing == goal.level - count_toward(scale, scores, goal.level)
  } else {
    every score: Int { not scale.meets(score, level + 1) }
  }
}

// Whether `larger` has every key of `smaller`, with a total that's at least as high.
pub spec fn covers<K: Key>(larger: Map<K, Int>, smaller: Map<K, Int>) -> Bool {
  every key, total in smaller { larger.get(key) is some(more) and more >= total }
}

pub proof fn higher_totals_reach_as_far<K: Key>(
  scale: Scale,
  larger: Map<K, Int>,
  smaller: Map<K, Int>,
  level: Int,
) {
  require covers(larger, smaller), reaches(scale, smaller.values(), level)

  claim reaches(scale, larger.values(), level)

  few = smaller.entry_list().filter(entry => scale.meets(entry.value, level))
  many = larger.entry_list().filter(entry => scale.meets(entry.value, level))
  pigeonhole(few, entry => entry.key, many.map(entry => entry.key))
}
