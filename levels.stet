// What a level is, and what it takes to reach one. Every tracker shares these.

import ./dates { is_latest }
import ./scale { Positive, Scale }

// To reach `level`, `missing` more items each have to reach `threshold`.
pub data Goal { level: Int, threshold: Int, missing: Int }

pub data Overflow {}

pub Overflow is Shown {
  fn text(self) -> Text { "a total would be too large for an Int" }
}

// Returns the goal after the level `reached`, when `ahead` items already count toward it.
internal fn goal_after(scale: Scale, reached: Int, ahead: Int) -> Goal? {
  require 0 <= ahead <= reached

  next = try reached.checked_add(1)
  Goal { level: next, threshold: try scale.threshold(next), missing: next - ahead }
}

// How many of the scores count toward a level.
pub spec fn count_toward(scale: Scale, scores: [Int], level: Int) -> Int {
  scores.count(score => scale.meets(score, level))
}

pub spec fn reaches(scale: Scale, scores: [Int], level: Int) -> Bool {
  level == 0 or (level > 0 and count_toward(scale, scores, level) >= level)
}

// Whether this is the highest level that the scores reach.
pub spec fn is_level(scale: Scale, scores: [Int], level: Int) -> Bool {
  reaches(scale, scores, level) and every higher: Positive {
    if higher > level { not reaches(scale, scores, higher) }
  }
}

// Whether a goal says exactly what the scores lack for a level. Only a level that's below 1, or
// that no score could count toward, has no goal.
pub spec fn is_goal_for(scale: Scale, scores: [Int], level: Int, answer: Goal?) -> Bool {
  if answer is some(goal) {
    goal.level == level
      and level >= 1
      and scale.exact_threshold(level) == goal.threshold
      and goal.missing == max(level - count_toward(scale, scores, level), 0)
  } else {
    level < 1 or every score: Int { not scale.meets(score, level) }
  }
}

// Whether the level `reached` and the next goal are right after `more` items have come up to an
// earlier goal's threshold. That many fewer are missing, and the last one raises the level.
pub spec fn has_done(goal: Goal, more: Int, reached: Int, next: Goal?) -> Bool {
  if more == goal.missing {
    reached == goal.level
  } else {
    reached == goal.level - 1
      and next is some(rest)
      and rest.level == goal.level
      and rest.threshold == goal.threshold
      and rest.missing == goal.missing - more
  }
}

// A finished score, in the history that only proofs have.
pub spec data Finished { score: Int, at: Moment }

pub spec fn scores_of(history: [Finished]) -> [Int] { history.map(finished => finished.score) }

pub spec fn times_of(history: [Finished]) -> [Moment] { history.map(finished => finished.at) }

// How many of the scores that were finished by a date count toward a level.
pub spec fn count_by(scale: Scale, history: [Finished], level: Int, date: Moment) -> Int {
  history.count(finished => finished.at <= date and scale.meets(finished.score, level))
}

// A level that has been reached at all had been reached by the latest time.
pub proof fn reached_by_the_latest(scale: Scale, history: [Finished], level: Int, date: Moment?) {
  require reaches(scale, scores_of(history), level)

  claim if is_latest(times_of(history), date) and date is some(latest) {
    count_by(scale, history, level, latest) >= level
  }
}

// Whether `larger` has every key of `smaller`, with a total that's at least as high.
pub spec fn covers<K: Key>(larger: Map<K, Int>, smaller: Map<K, Int>) -> Bool {
  every key, total in smaller { larger.get(key) is some(more) and more >= total }
}

pub proof fn higher_totals_count_as_many<K: Key>(
  scale: Scale,
  larger: Map<K, Int>,
  smaller: Map<K, Int>,
  level: Int,
) {
  require covers(larger, smaller)

  claim count_toward(scale, larger.values(), level) >= count_toward(scale, smaller.values(), level)

  few = smaller.entry_list().filter(entry => scale.meets(entry.value, level))
  many = larger.entry_list().filter(entry => scale.meets(entry.value, level))
  pigeonhole(few, entry => entry.key, many.map(entry => entry.key))
}
