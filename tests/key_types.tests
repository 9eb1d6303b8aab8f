// One function can use trackers with different types of key.

import eddington { Tallies }
import ./model { day }

fn levels_of_two_tallies() -> (Int, Int) {
  var numbered = Tallies<Int>.new(), named = Tallies<Text>.new()
  numbered.add(1, 12, day(1))
  named.add("Owls", 5, day(1))
  numbered.close(1, day(1))
  named.close("Owls", day(1))
  numbered.merge(Tallies<Int>.new())
  named.merge(Tallies<Text>.new())
  (numbered.level(), named.level())
}

test "a function that catches nothing can add, close and merge with two types of key" {
  expect levels_of_two_tallies() == (1, 1)
}
