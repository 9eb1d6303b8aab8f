// Runs millions of scores through each tracker, compares the answers with a full sort, and prints
// the times. The streams include those that would make a careless tracker take quadratic time.

import eddington { KeyedSketch, Scores, Sketch, Tallies }
import random
import ./timing { Problem, check_answer }

const count = 2_000_000

// Prints the time since the last step, and fails if this step's answer was wrong.
fn end_step(edit start: MonotonicTime, tracker: Str, level: Int, is_right: Bool) {
  check_answer("  {tracker}, at level {level}", start, is_right)
  start = Clock.monotonic()
}

fn sorted_level(scores: [Int]) -> Int {
  var level = 0
  for at, score in scores.sorted().reversed() {
    if score > at { level = at + 1 }
  }

  level
}

// Each stream is dealt to two trackers, which are then merged.
fn finished(name: Str, stream: [Int]) {
  Console.print("{stream.size} scores, {name}")
  expected = sorted_level(stream)
  var start = Clock.monotonic()

  var exact = [Scores.new(), Scores.new()]
  for at, score in stream { exact[at % 2].add(score, Moment.from_seconds(at)) }
  exact[0].merge(exact[1])
  end_step(edit start, "Scores", exact[0].level(), exact[0].level() == expected)

  date = exact[0].reached_at() else fail Problem.wrong_answer
  is_last_needed = stream[date.seconds()] >= expected
    and stream[..=date.seconds()].count(score => score >= expected) == expected
  end_step(edit start, "reached_at", expected, is_last_needed)

  var sketches = [Sketch.new(), Sketch.new()]
  for at, score in stream { sketches[at % 2].add(score, Moment.from_seconds(at)) }
  sketches[0].merge(sketches[1])
  level = sketches[0].level()
  end_step(edit start, "Sketch", level, level <= expected and level * 100 > expected * 99)
}

fn keyed(name: Str, stream: [(Int, Int)]) {
  Console.print("{stream.size} increments, {name}")
  var totals = Map<Int, Int>()
  for (key, amount) in stream { totals.get_or_insert(key, 0) += amount }
  expected = sorted_level(totals.values())
  var start = Clock.monotonic()

  var exact = [Tallies<Int>.new(), Tallies<Int>.new()]
  for at, (key, amount) in stream { exact[at % 2].add(key, amount, Moment.from_seconds(at)) }
  exact[0].merge(exact[1])
  end_step(edit start, "Tallies", exact[0].level(), exact[0].level() == expected)

  plan = exact[0].cheapest_plan() else fail Problem.wrong_answer
  for top_up in plan.top_ups { exact[0].add(top_up.key, top_up.amount, Moment.epoch()) }
  for n in 1..=plan.new_keys { exact[0].add(-n, plan.goal.threshold, Moment.epoch()) }
  end_step(edit start, "cheapest_plan", exact[0].level(), exact[0].level() == expected + 1)

  var sketches = [KeyedSketch<Int>.new(), KeyedSketch<Int>.new()]
  for at, (key, amount) in stream { sketches[at % 2].add(key, amount, Moment.from_seconds(at)) }
  sketches[0].merge(sketches[1])
  end_step(edit start, "KeyedSketch", sketches[0].level(), sketches[0].level() <= expected)
}

fn main() {
  var rng = random.new(1)
  finished("small", List.filled_by(count, _ => rng.below(200)))
  finished("rising", List.filled_by(count, at => at))
  finished("huge", List.filled_by(count, _ => rng.below(Int.max_value())))
  keyed(
    "to a few popular keys and many rare ones",
    List.filled_by(count, _ => (rng.below(1 << rng.below(22)), 1)),
  )
  keyed("spread evenly", List.filled_by(count, _ => (rng.below(50_000), 1)))
  keyed("each to a new key", List.filled_by(count, at => (at, at)))
  keyed(
    "that leave a million keys to top up",
    List.filled_by(count, at => (at, count / 2 - at % 2 * rng.below(1000))),
  )
}
