#!/bin/sh
# Releases an importer that makes every keyed call, for each of several types of key. Each release
# proves some of the package's claims again, and a frail proof can fail for just one type. Run this
# from the package's folder after you change a keyed tracker or its proofs.
set -eu

. ./test/importer.sh

# Takes a type of key, and a key of that type.
release_with() {
  echo "$1"
  expect_release "24 24 false" <<END
import local/eddington { KeyedSketch, Tallies }
import time { Date }

pub data Leg { from: Date, to: Date } where @from.year <= @to.year
pub type Outing = ride(Date) | race(Text, u8) | rest

fn main() {
  day = Date.parse("2026-06-01") else return
  at = day.start_of_day()
  key: $1 = $2
  var tallies = Tallies<$1>.new(), sketch = KeyedSketch<$1>.new()
  tallies.add(key, 12, at)
  tallies.close(key, at)
  tallies.merge(tallies)
  sketch.add(key, 12, at)
  sketch.merge(sketch)
  _ = (tallies.reached_at(), tallies.next(), tallies.goal_for(3), tallies.cheapest_plan())
  _ = (tallies.level(), tallies.late_key(tallies), tallies.closed_at(key))
  _ = (sketch.reached_at(), sketch.next(), sketch.goal_for(3), sketch.level())
  Console.print("{tallies.total(key)} {sketch.total(key)} {sketch.has_forgotten()}")
}
END
}

release_with Int 1
release_with Text '"Owls"'
release_with Moment at
release_with Date day
release_with 'Date?' day
release_with '(Text, Date)' '("watch", day)'
release_with 'List<Date>' '[day]'
release_with Leg 'Leg { from: day, to: day }'
release_with Outing ':ride(day)'
