// An exact tally is dated by the first moment by which its increments reach its level.

import eddington { DifferentScales, KeyedSketch, Overflow, Scale, Tallies }
import time
import ./helpers { Entry, is_dated_without_a_sort, keyed_sketch_of, tallies_of }
import ./model { day }

fn year(number: Int) -> Moment {
  time.parse("{number}-01-01T00:00:00Z") else panic("there's no year {number}")
}

fn citation_report() -> List<Entry<Text>> {
  [
    ("Moths", 2, year(2010)),
    ("Moths", 1, year(2011)),
    ("Moths", 4, year(2026)),
    ("Owls", 1, year(2012)),
    ("Owls", 1, year(2013)),
    ("Owls", 3, year(2025)),
  ]
}

test "a citation report has the same date in any order" {
  report = citation_report()
  papers = tallies_of(each(report, report.reversed(), report.sorted_by(entry => entry.2)))
  expect papers.level() == 2 and papers.reached_at() == year(2013)
}

test "a keyed sketch dates the same report late" {
  sketch = keyed_sketch_of(citation_report())
  expect sketch.level() == 2 and sketch.reached_at() == year(2026)
}

test "a late increment that counts toward nothing doesn't date a merge" {
  var ours = tallies_of<Text>([("a", 5, day(1))])
  var theirs = tallies_of<Text>([("b", 5, day(2)), ("c", 0, day(900))])
  if each(false, true) { swap(edit ours, edit theirs) }
  ours.merge(theirs)
  expect ours.level() == 2 and ours.reached_at() == day(2)
}

test "a merge can move the date before that of either side" {
  var ours =
    tallies_of<Text>([("a", 1, day(1)), ("b", 1, day(2)), ("a", 1, day(50)), ("b", 1, day(60))])
  theirs =
    tallies_of<Text>([("a", 1, day(3)), ("b", 1, day(4)), ("a", 1, day(70)), ("b", 1, day(80))])
  expect ours.level() == 2 and ours.reached_at() == day(60)
  expect theirs.level() == 2 and theirs.reached_at() == day(80)
  ours.merge(theirs)
  expect ours.level() == 2 and ours.reached_at() == day(4)
}

test "older increments move the date earlier" {
  var tallies = tallies_of<Text>([("a", 1, day(10)), ("a", 1, day(20)), ("b", 2, day(15))])
  expect tallies.level() == 2 and tallies.reached_at() == day(20)
  tallies.add("a", 1, day(5))
  expect tallies.level() == 2 and tallies.reached_at() == day(15)
  tallies.add("c", 2, day(12))
  expect tallies.level() == 2 and tallies.reached_at() == day(12)
}

test "neither a mistyped year nor a refused call changes a date" {
  var tallies = tallies_of<Text>([("a", 1, day(90_000)), ("b", 2, day(10)), ("c", 2, day(11))])
  expect tallies.level() == 2 and tallies.reached_at() == day(11)
  expect tallies.add("c", Int.max_value(), day(1)) fails Overflow {}
  expect tallies.level() == 2 and tallies.reached_at() == day(11)

  expect tallies.merge(tallies_of<Text>([
    ("d", 9, day(1)),
    ("c", Int.max_value(), day(1)),
  ])) fails Overflow {}
  expect tallies.merge(
    tallies_of<Text>([("d", 9, day(1))], Scale.squares())
  ) fails DifferentScales {}
  expect tallies.level() == 2 and tallies.reached_at() == day(11)

  for key in ["b", "c", "d"] { tallies.add(key, 3, day(12)) }
  expect tallies.level() == 3 and tallies.reached_at() == day(12)
}

test "a key exists from its earliest increment, even one of 0" {
  tallies =
    tallies_of<Text>([("a", 3, day(9)), ("b", 0, day(7)), ("a", 0, day(4))], Scale.listed([0, 0]))
  expect tallies.level() == 2 and tallies.reached_at() == day(7)
}

test "input in order is dated without a sort, even with ties and refused calls" {
  refused_at = day(each(-1, 900))
  var tallies = Tallies<Text>.new()
  for n in 0..200 {
    tallies.add("key {n % 10}", 1, day(n / 3))
    expect tallies.add("key 0", Int.max_value(), refused_at) fails Overflow {}
    expect tallies.merge(Tallies<Text>.new(Scale.squares())) fails DifferentScales {}
    expect is_dated_without_a_sort(tallies)
  }

  expect tallies.level() == 10 and tallies.reached_at() == day(33)
}

test "merging in an empty tally doesn't make a date take a sort" {
  var tallies = tallies_of<Text>([("a", 1, day(1))])
  tallies.merge(Tallies<Text>.new())
  expect is_dated_without_a_sort(tallies)
  expect tallies.reached_at() == day(1)
}

test "a level that's raised after a merge is dated by the latest increment only if it was needed" {
  var tallies = tallies_of<Text>([("a", 2, day(5))])
  tallies.merge(tallies_of<Text>([("b", 1, day(9))]))
  tallies.add("b", 1, day(7))
  expect tallies.level() == 2 and tallies.reached_at() == day(9)

  for (key, amount, number) in [("a", 1, 10), ("b", 1, 10), ("c", 3, 11)] {
    tallies.add(key, amount, day(number))
  }

  expect tallies.level() == 3 and tallies.reached_at() == day(11)
  expect is_dated_without_a_sort(tallies)

  tallies.add("c", 3, day(2))
  expect tallies.level() == 3 and tallies.reached_at() == day(10)
}

test "times that are a microsecond apart are told apart" {
  tallies = tallies_of<Text>([3, 1, 2].map(n => ("key {n}", 2, day(9) + 1us * n)))
  expect tallies.level() == 2 and tallies.reached_at() == day(9) + 2us
}
