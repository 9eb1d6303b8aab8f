#!/bin/sh
# Releases two programs that import the package and key their trackers by date. A release proves the
# package's claims again for the program's own type of key, without the help of proofs/found/.
set -eu

. ./test/importer.sh

expect_release "level 1" <<'END'
import local/eddington { Tallies }
import time

fn main() {
  day = time.Date.parse("2026-06-01") else return
  var watch = Tallies<time.Date>.new(), phone = Tallies<time.Date>.new()
  watch.add(day, 12, Clock.now())
  phone.add(day, 5, Clock.now())
  watch.merge(phone)
  Console.print("level {watch.level()}")
}
END

expect_release "level 1 at 2026-06-01T08:00:00.000Z, 2 new days, 17 sketched" <<'END'
import local/eddington { KeyedSketch, Tallies }
import time

fn main() {
  day = time.Date.parse("2026-06-01") else return
  morning = day.start_of_day() + 8h
  var watch = Tallies<time.Date>.new(), phone = Tallies<time.Date>.new()
  watch.add(day, 12, morning + 1h)
  phone.add(day, 5, morning)
  watch.merge(phone)
  watch.close(day, morning + 16h)
  date = watch.reached_at() else return
  plan = watch.cheapest_plan_for(3) else return

  var ours = KeyedSketch<time.Date>.new(), theirs = KeyedSketch<time.Date>.new()
  ours.add(day, 12, morning + 1h)
  theirs.add(day, 5, morning)
  ours.merge(theirs)
  Console.print(
    "level {watch.level()} at {date}, {plan.new_keys} new days, {ours.total(day)} sketched"
  )
}
END
