// Dates two million increments to an exact tally, in several orders, and prints the times. A tally
// that sorted on every add or merge, or on every question about input in order, would take hours.

import eddington { Tallies }
import random
import ./timing { Problem, check_time, report }

const count = 2_000_000
const keys = 1000

// The increment at each second adds 1 to the next key in turn.
fn add_second(edit tallies: Tallies<Int>, second: Int) {
  tallies.add(second % keys, 1, Moment.from_seconds(second))
}

fn has_right_answers(tallies: Tallies<Int>) -> Bool {
  tallies.level() == 1000 and tallies.reached_at() == Moment.from_seconds(999_999)
}

fn ask_every_time() {
  start = Clock.monotonic()
  var tallies = Tallies<Int>.new()
  for second in 0..count {
    add_second(edit tallies, second)

    // Level n is completed by the nth key of the nth round.
    if tallies.reached_at() != Moment.from_seconds((tallies.level() - 1) * (keys + 1)) {
      fail Problem.wrong_answer
    }

    if second % keys == 0 { check_time(start) }
  }

  report("in order, asked after each", start, has_right_answers(tallies))
}

// The merge leaves the first few increments out of order, but only until the level is raised.
fn ask_every_time_after_a_merge() {
  start = Clock.monotonic()
  var tallies = Tallies<Int>.new(), other = Tallies<Int>.new()
  other.add(0, 1, Moment.from_seconds(5))
  tallies.merge(other)
  for second in 0..1_000_000 {
    add_second(edit tallies, second)
    if tallies.reached_at() is none { fail Problem.wrong_answer }
    if second % keys == 0 { check_time(start) }
  }

  tallies.merge(Tallies<Int>.new())
  for _ in 0..10_000 {
    if tallies.reached_at() != Moment.from_seconds(999_999) { fail Problem.wrong_answer }
    check_time(start)
  }

  report("after a merge, asked after each", start, has_right_answers(tallies))
}

fn ask_once(name: Str, seconds: [Int]) {
  start = Clock.monotonic()
  var tallies = Tallies<Int>.new()
  for second in seconds { add_second(edit tallies, second) }
  report(name, start, has_right_answers(tallies))
}

fn merge_in_parts(seconds: [Int]) {
  start = Clock.monotonic()
  var whole = Tallies<Int>.new()
  for chunk in seconds.chunks(10) {
    var part = Tallies<Int>.new()
    for second in chunk { add_second(edit part, second) }
    whole.merge(part)
    check_time(start)
  }

  report("merged ten at a time", start, has_right_answers(whole))
}

fn main() {
  ask_every_time()
  ask_every_time_after_a_merge()
  var seconds = List.filled_by(count, at => count - 1 - at), rng = random.new(1)
  ask_once("backwards", seconds)
  rng.shuffle(edit seconds)
  ask_once("shuffled", seconds)
  merge_in_parts(seconds)
}
