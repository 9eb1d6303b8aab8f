// What a level is, and what it takes to reach one. Every tracker shares these.

import ./scale { Positive, Scale }

// To reach `level`, `missing` more items each have to reach `threshold`.
pub data Goal { level: Int, threshold: Int, missing: Int }

// Returns the goal after the level `reached`, when `ahead` items already count toward it.
internal fn goal_after(scale: Scale, reached: Int, ahead: Int) -> Goal? {
  require 0 <= ahead <= reached

  next = try reached.checked_add(1)
  Goal { level: next, threshold: try scale.threshold(next), missing: next - ahead }
}

// How many of the scores count toward a level.
pub spec fn count_toward(scale: Scale, scores: [Int], level: Int) -> Int {
  scores.count(score => scale.meets(score, level))
}

pub spec fn reaches(scale: Scale, scores: [Int], level: Int) -> Bool {
  level == 0 or (level > 0 and count_toward(scale, scores, level) >= level)
}

// Whether this is the highest level that the scores reach.
pub spec fn is_level(scale: Scale, scores: [Int], level: Int) -> Bool {
  reaches(scale, scores, level) and every higher: Positive {
    if higher > level { not reaches(scale, scores, higher) }
  }
}

// Whether a goal says exactly what the scores lack for a level. Only a level that's below 1, or
// that no score could count toward, has no goal.
pub spec fn is_goal_for(scale: Scale, scores: [Int], level: Int, answer: Goal?) -> Bool {
  if answer is some(goal) {
    goal.level == level
      and level >= 1
      and scale.exact_threshold(level) == goal.threshold
      and goal.missing == max(level - count_toward(scale, scores, level), 0)
  } else {
    level < 1 or every score: Int { not scale.meets(score, level) }
  }
}

// Whether the level `reached` and the next goal are right after `more` items have come up to an
// earlier goal's threshold. That many fewer are missing, and the last one raises the level.
pub spec fn has_done(goal: Goal, more: Int, reached: Int, next: Goal?) -> Bool {
  if more == goal.missing {
    reached == goal.level
  } else {
    reached == goal.level - 1
      and next is some(rest)
      and rest.level == goal.level
      and rest.threshold == goal.threshold
      and rest.missing == goal.missing - more
  }
}
