// How the large scripts check their answers and times. It has no `main`, so it isn't run itself.

const time_limit = 10s

pub type Problem = wrong_answer | too_slow

// A long loop calls this as it goes, so that code which would take hours fails in seconds.
pub fn check_time(start: MonotonicTime) {
  if Clock.monotonic() - start >= time_limit { fail Problem.too_slow }
}

// Prints the time since `start`, and fails if the answer was wrong.
pub fn check_answer(name: Str, start: MonotonicTime, is_right: Bool) {
  Console.print("{name}: {(Clock.monotonic() - start).ms()} ms")
  if not is_right { fail Problem.wrong_answer }
}

// Prints the time since `start`, and fails if the answer was wrong or took too long.
pub fn report(name: Str, start: MonotonicTime, is_right: Bool) {
  check_answer(name, start, is_right)
  check_time(start)
}
