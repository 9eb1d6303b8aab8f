// Asks sketches that keep a million counters or keys for near and far goals, meets two, and prints
// the times. A sketch that walked up the levels to a far one would never finish.

import eddington { Goal, KeyedSketch, Scale, Sketch }
import ./timing { Problem, report }

const count = 2_000_000

// A stream from 1 to `count` has level 1,000,000.
const levels: List<Int> = [1, 1_000_000, 1_000_001, 1_500_001, 4_000_000_000, Int.max_value()]

fn exact_goal(level: Int) -> Goal {
  Goal { level, threshold: level, missing: max(level - max(count - level + 1, 0), 0) }
}

fn sketch_with(precision: Int) -> Sketch {
  var sketch = Sketch.new(precision: precision)
  for score in 1..=count { sketch.add(score, Moment.epoch()) }
  sketch
}

fn ask_a_fine_sketch() {
  sketch = sketch_with(Int.max_value())
  start = Clock.monotonic()
  is_right = levels.all(level => sketch.goal_for(level) == exact_goal(level))
  report("six goals from a million counters", start, is_right)
}

fn ask_a_keyed_sketch() {
  var sketch = KeyedSketch<Int>.new(capacity: count)
  for key in 1..=count { sketch.add(key, key, Moment.epoch()) }
  start = Clock.monotonic()
  is_right = levels.all(level => sketch.goal_for(level) == exact_goal(level))
  report("six goals from two million keys", start, is_right)
}

fn meet_a_rounded_goal() {
  var sketch = sketch_with(100)
  start = Clock.monotonic()
  goal = sketch.goal_for(1_500_001) else fail Problem.wrong_answer
  for _ in 1..goal.missing { sketch.add(goal.threshold, Moment.epoch()) }
  is_short = sketch.level() < goal.level
  sketch.add(goal.threshold, Moment.epoch())
  is_right = is_short and sketch.level() == goal.level and goal.threshold == 1_507_328
  report("{goal.missing} more scores of {goal.threshold}", start, is_right)
}

fn reach_the_top_of_a_long_list() {
  var sketch = Sketch.new(Scale.listed(List.filled_by(count, at => at + 1)))
  start = Clock.monotonic()
  goal = sketch.goal_for(count) else fail Problem.wrong_answer
  for _ in 0..goal.missing { sketch.add(goal.threshold, Moment.epoch()) }
  report("the top of a list", start, goal.missing == count and sketch.level() == count)
}

fn main() {
  ask_a_fine_sketch()
  ask_a_keyed_sketch()
  meet_a_rounded_goal()
  reach_the_top_of_a_long_list()
}
