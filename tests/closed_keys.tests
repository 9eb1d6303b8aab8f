// A closed key takes no increment that's later than its closing, and no plan tops it up.

import eddington { DifferentScales, Goal, NegativeIncrement, Overflow, Scale, Tallies, TooLate }
import ./helpers { describe, tallies_of }
import ./model { day }

test "a plan leaves out the days that are over" {
  var rides = tallies_of<Text>([
    ("mon", 3, day(1)),
    ("tue", 3, day(2)),
    ("wed", 5, day(3)),
    ("thu", 1, day(4)),
  ])
  expect rides.level() == 3 and rides.reached_at() == day(3)
  expect describe(rides.cheapest_plan()) == "mon+1, tue+1, thu+3, 0 new, cost 5"

  for at, name in ["mon", "tue", "wed"] { rides.close(name, day(at + 1)) }
  expect rides.level() == 3 and rides.reached_at() == day(3)
  expect rides.next() == Goal { level: 4, threshold: 4, missing: 3 }
  expect describe(rides.cheapest_plan()) == "thu+3, 2 new, cost 11"
  expect describe(rides.cheapest_plan_for(5)) == "thu+4, 3 new, cost 19"
}

test "a closed key doesn't take a tie's last place, however far off its closing is" {
  var tallies =
    tallies_of<Text>([("a", 1, day(1)), ("b", 1, day(1)), ("c", 1, day(1)), ("d", 1, day(1))])
  tallies.close("a", day(each(1, 6_000_000)))
  expect describe(tallies.cheapest_plan()) == "b+1, c+1, 0 new, cost 2"
}

test "a closed key takes a late upload, but nothing from after its closing" {
  var tallies = tallies_of<Text>([("a", 2, day(1)), ("b", 1, day(2))])
  tallies.close("b", day(3))
  tallies.add("b", 1, day(3))
  expect tallies.level() == 2 and tallies.reached_at() == day(3)
  expect tallies.add("b", 0, day(4)) fails TooLate {}
  expect tallies.add("b", 0, day(3) + 1us) fails TooLate {}
  expect tallies.add("b", Int.max_value(), day(4)) fails TooLate {}
  expect tallies.add("b", Int.max_value(), day(3)) fails Overflow {}
  expect tallies.add("b", -1, day(4)) fails NegativeIncrement { amount: -1 }
  expect tallies.close("b", day(9)) succeeds
  expect tallies.close("b", day(2)) fails TooLate {}
  expect tallies.total("b") == 2 and tallies.closed_at("b") == day(3)
  expect tallies.closed_at("a") is none
}

// Two tallies that closed the key a at different times.
fn two_sides() -> (Tallies<Text>, Tallies<Text>) {
  var ours = tallies_of<Text>([("a", 2, day(1))])
  var theirs = tallies_of<Text>([("a", 1, day(4)), ("b", 3, day(6))])
  ours.close("a", day(5))
  theirs.close("a", day(8))
  (ours, theirs)
}

test "a merge closes a key at the earlier time" {
  var (ours, theirs) = two_sides()
  if each(false, true) { swap(edit ours, edit theirs) }
  ours.merge(theirs)
  expect ours.level() == 2 and ours.reached_at() == day(6)
  expect ours.total("a") == 3 and ours.closed_at("a") == day(5)
  expect describe(ours.cheapest_plan_for(4)) == "b+1, 3 new, cost 13"
}

test "a merge is refused if one side has an increment after the other's closing" {
  var (ours, theirs) = two_sides()
  theirs.add("a", 0, day(7))
  expect ours.merge(theirs) fails TooLate {}
  expect theirs.merge(ours) fails TooLate {}
  expect ours.late_key(theirs) == "a" and theirs.late_key(ours) == "a"
  expect ours.totals == Map.of_pairs([("a", 2)]) and ours.closed_at("a") == day(5)
  expect ours.level() == 1 and ours.reached_at() == day(1)
  expect theirs.totals == Map.of_pairs([("a", 1), ("b", 3)]) and theirs.closed_at("a") == day(8)
  expect theirs.level() == 1 and theirs.reached_at() == day(4)
}

test "a refused merge's key at fault can be found from either side" {
  var closed = Tallies<Text>.new(), late = tallies_of<Text>([("b", 1, day(6)), ("a", 0, day(7))])
  closed.close("a", day(5))
  expect closed.merge(late) fails TooLate {}
  expect late.merge(closed) fails TooLate {}
  expect closed.totals.is_empty() and closed.level() == 0 and closed.closed_at("a") == day(5)
  expect late.totals == Map.of_pairs([("b", 1), ("a", 0)]) and late.closed_at("a") is none
  expect late.level() == 1 and late.reached_at() == day(6)
  expect closed.late_key(late) == "a" and late.late_key(closed) == "a"
  expect late.late_key(late) is none
}

test "a merge is too late after different scales, and before an overflow" {
  scale = each(Scale.standard(), Scale.squares())
  var ours = tallies_of<Text>([("full", Int.max_value(), day(1))])
  var theirs = tallies_of<Text>([("full", 1, day(1)), ("late", 0, day(7))], scale)
  ours.close("late", day(5))
  if each(false, true) { swap(edit ours, edit theirs) }
  if scale == Scale.standard() {
    expect ours.merge(theirs) fails TooLate {}
    expect ours.late_key(theirs) == "late"
  } else {
    expect ours.merge(theirs) fails DifferentScales {}
  }
}

test "a call that overflows leaves no closing, and no time that would stop one" {
  var ours = tallies_of<Text>([("full", Int.max_value(), day(1))])
  var theirs = tallies_of<Text>([("full", 1, day(9))])
  theirs.close("other", day(9))
  expect ours.add("full", 1, day(9)) fails Overflow {}
  expect ours.merge(theirs) fails Overflow {}
  expect ours.closed_at("other") is none
  expect ours.close("full", day(1)) succeeds
}

test "closing a key doesn't make it exist" {
  var tallies = tallies_of<Text>([("a", 0, day(1))], Scale.listed([0, 0]))
  tallies.close("z", day(5))
  expect tallies.level() == 1 and not tallies.totals.has("z")
  expect describe(tallies.cheapest_plan_for(2)) == "1 new, cost 0"
  expect tallies.add("z", 0, day(6)) fails TooLate {}
  tallies.add("z", 0, day(4))
  expect tallies.level() == 2 and tallies.reached_at() == day(4)
}
