// An exact tally is dated by the first moment by which its increments reach its level. It only
// sorts to find that from a merge or an increment out of order, until the level is raised by an
// increment that's no earlier than any other.

import eddington { DifferentScales, Overflow, Scale, Tallies, TooLate }
import random
import ./helpers { Steps, citation_report, entries_of, is_dated_without_a_sort, tallies_of, year }
import ./model { Few, Increment, Rule, day, totals_of }

test "a citation report has the same date in any order" {
  report = citation_report()
  papers = tallies_of(each(report, report.reversed(), report.sorted_by(entry => entry.2)))
  expect papers.level() == 2 and papers.reached_at() == year(2013)
}

test "a late increment that counts toward nothing doesn't date a merge" {
  var ours = tallies_of<Text>([("a", 5, day(1))])
  var theirs = tallies_of<Text>([("b", 5, day(2)), ("c", 0, day(900))])
  if each(false, true) { swap(edit ours, edit theirs) }
  ours.merge(theirs)
  expect ours.level() == 2 and ours.reached_at() == day(2)
}

test "a merge can move the date before that of either side" {
  var ours =
    tallies_of<Text>([("a", 1, day(1)), ("b", 1, day(2)), ("a", 1, day(50)), ("b", 1, day(60))])
  theirs =
    tallies_of<Text>([("a", 1, day(3)), ("b", 1, day(4)), ("a", 1, day(70)), ("b", 1, day(80))])
  expect ours.level() == 2 and ours.reached_at() == day(60)
  expect theirs.level() == 2 and theirs.reached_at() == day(80)
  ours.merge(theirs)
  expect ours.level() == 2 and ours.reached_at() == day(4)
}

test "older increments move the date earlier" {
  var tallies = tallies_of<Text>([("a", 1, day(10)), ("a", 1, day(20)), ("b", 2, day(15))])
  expect tallies.level() == 2 and tallies.reached_at() == day(20)
  tallies.add("a", 1, day(5))
  expect tallies.level() == 2 and tallies.reached_at() == day(15)
  tallies.add("c", 2, day(12))
  expect tallies.level() == 2 and tallies.reached_at() == day(12)
}

test "neither a mistyped year nor a refused call changes a date" {
  var tallies = tallies_of<Text>([("a", 1, day(90_000)), ("b", 2, day(10)), ("c", 2, day(11))])
  expect tallies.level() == 2 and tallies.reached_at() == day(11)
  expect tallies.add("c", Int.max_value(), day(1)) fails Overflow {}
  expect tallies.level() == 2 and tallies.reached_at() == day(11)

  expect tallies.merge(tallies_of<Text>([
    ("d", 9, day(1)),
    ("c", Int.max_value(), day(1)),
  ])) fails Overflow {}
  expect tallies.merge(
    tallies_of<Text>([("d", 9, day(1))], Scale.squares())
  ) fails DifferentScales {}
  expect tallies.level() == 2 and tallies.reached_at() == day(11)

  for key in ["b", "c", "d"] { tallies.add(key, 3, day(12)) }
  expect tallies.level() == 3 and tallies.reached_at() == day(12)
}

test "a key exists from its earliest increment, even one of 0" {
  tallies =
    tallies_of<Text>([("a", 3, day(9)), ("b", 0, day(7)), ("a", 0, day(4))], Scale.listed([0, 0]))
  expect tallies.level() == 2 and tallies.reached_at() == day(7)
}

test "times that are a microsecond apart are told apart" {
  tallies = tallies_of<Text>([3, 1, 2].map(n => ("key {n}", 2, day(9) + 1us * n)))
  expect tallies.level() == 2 and tallies.reached_at() == day(9) + 2us
}

test "a merge doesn't move a date for an increment that counts toward nothing, or comes later" {
  early = tallies_of(entries_of([Increment { key: 0, amount: 1, day: 2 }]))
  other = each(
    Increment { key: 1, amount: 0, day: 1 },
    Increment { key: 1, amount: 0, day: 9 },
    Increment { key: 1, amount: 1, day: 9 },
  )
  var left = copy early, right = tallies_of(entries_of([other]))
  left.merge(right)
  right.merge(early)
  expect left.reached_at() == day(2) and right.reached_at() == day(2)
}

test "the date is exact when increments come in order" (rule: Rule, stream: List<Increment>) {
  tallies = tallies_of(entries_of(stream.sorted_by(increment => increment.day)), rule.scale())
  expect tallies.reached_at() == rule.totals_reached_at(stream, tallies.level())
}

test "tallies have the true date of all that they were given" (rule: Rule, steps: Steps) {
  // The model's days are never negative, so they start this much before the trackers' do.
  offset = 128
  var all = List.filled(3, Tallies<Int>.new(rule.scale()))
  var streams = List.filled(3, List<Increment>())
  for step in steps {
    match step {
      :add(to, key, amount, number) => {
        all[to].add(key, amount, day(number))
        streams[to].push(Increment { key, amount, day: u8(Int(number) + offset) })
      }
      :merge(to, from) => {
        all[to].merge(all[from])
        streams[to].append(streams[from])
      }
    }

    for which, stream in streams {
      date = rule.totals_reached_at(stream, rule.level(totals_of(stream).values()))
      expect all[which].reached_at() == date.map(at => at - 24h * offset)
    }
  }
}

// The tests below would all pass if a sort went unnoticed.
test "the sort for an increment that's out of order is noticed" {
  expect not is_dated_without_a_sort(tallies_of<Text>([("a", 1, day(2)), ("b", 1, day(1))]))
}

test "input in order is dated without a sort, even with ties and refused calls" {
  refused_at = day(each(-1, 900))
  var tallies = Tallies<Text>.new()
  for n in 0..200 {
    tallies.add("key {n % 10}", 1, day(n / 3))
    expect tallies.add("key 0", Int.max_value(), refused_at) fails Overflow {}
    expect tallies.merge(Tallies<Text>.new(Scale.squares())) fails DifferentScales {}
    expect is_dated_without_a_sort(tallies)
  }

  expect tallies.level() == 10 and tallies.reached_at() == day(33)
}

test "merging in an empty tally doesn't make a date take a sort" {
  var tallies = tallies_of<Text>([("a", 1, day(1))])
  tallies.merge(Tallies<Text>.new())
  expect is_dated_without_a_sort(tallies)
  expect tallies.reached_at() == day(1)
}

test "a level that's raised after a merge is dated by the latest increment only if it was needed" {
  var tallies = tallies_of<Text>([("a", 2, day(5))])
  tallies.merge(tallies_of<Text>([("b", 1, day(9))]))
  tallies.add("b", 1, day(7))
  expect tallies.level() == 2 and tallies.reached_at() == day(9)

  for (key, amount, number) in [("a", 1, 10), ("b", 1, 10), ("c", 3, 11)] {
    tallies.add(key, amount, day(number))
  }

  expect tallies.level() == 3 and tallies.reached_at() == day(11)
  expect is_dated_without_a_sort(tallies)

  tallies.add("c", 3, day(2))
  expect tallies.level() == 3 and tallies.reached_at() == day(10)
}

test "input in order is dated without a sort, whenever its keys are closed" {
  var tallies = Tallies<Int>.new()
  for n in 0..50 {
    tallies.add(n, 10, day(n))
    tallies.close(n, day(900 - n))
    tallies.close(-1 - n, day(-n))
    expect tallies.add(-1 - n, 1, day(1 - n)) fails TooLate {}
    expect is_dated_without_a_sort(tallies)
  }

  expect tallies.level() == 10 and tallies.reached_at() == day(9)
}

// A tally's increments, and whether its date may take a sort.
data SortModel { increments: List<Increment> = [], may_sort: Bool = false }

fn SortModel.level(self, rule: Rule) -> Int { rule.level(totals_of(@increments).values()) }

fn SortModel.add(edit self, rule: Rule, next: Increment) {
  is_latest = @increments.all(increment => increment.day <= next.day)
  level_before = @level(rule)
  @increments.push(next)
  if not is_latest { @may_sort = true } else if @level(rule) > level_before { @may_sort = false }
}

fn SortModel.merge(edit self, more: [Increment]) {
  @increments.extend(more)
  if not more.is_empty() { @may_sort = true }
}

// Most increments are from today, and the rest from a day or two before or after it.
fn draw_increment(edit rng: random.Rng, today: Int) -> Increment {
  number = if rng.below(8) == 0 { today + rng.between(-2, 2) } else { today }
  Increment { key: Few(rng.below(8)), amount: Few(rng.below(4)), day: u8(number) }
}

test "a date is always true, and only takes a sort when it may" (rule: Rule, seed: u16) {
  set_time_limit(120s)
  var rng = random.new(seed), tallies = Tallies<Int>.new(rule.scale()), model = SortModel {}
  for step in 0..40 {
    today = 2 + step / 2
    if rng.below(6) == 0 {
      // The other side may have no increments, and it may have a closing.
      more = List.filled_by(rng.below(3), _ => draw_increment(edit rng, today))
      var other = tallies_of(entries_of(more), rule.scale())
      if rng.below(2) == 0 { other.close(rng.below(8), day(900)) }
      tallies.merge(other)
      model.merge(more)
    } else {
      next = draw_increment(edit rng, today)
      tallies.add(next.key, next.amount, day(next.day))
      model.add(rule, next)
    }

    // A refused increment's time counts for nothing, be it early or late.
    if tallies.total(0) > 0 {
      expect tallies.add(0, Int.max_value(), day(800 * rng.below(2))) fails Overflow {}
    }

    expect tallies.reached_at() == rule.totals_reached_at(model.increments, model.level(rule))
    expect model.may_sort or is_dated_without_a_sort(tallies)
  }
}
