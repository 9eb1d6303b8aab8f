import eddington { Goal, NegativeIncrement, Overflow, Scale, Tallies }
import ./model { Increment, Rule, day, totals_of }

test "citations raise a scholar's level" {
  var papers = Tallies<Text>.new()
  for (title, count) in [("moths", 1), ("owls", 5), ("bats", 0)] {
    papers.add(title, count, day(1))
  }

  expect papers.level() == 1 and papers.next() == Goal { level: 2, threshold: 2, missing: 1 }
  papers.add("moths", 1, day(4))
  expect papers.level() == 2 and papers.totals.get("moths") == 2
  papers.add("owls", 1, day(9))
  expect papers.reached_at() == day(4)
}

test "a refused increment changes nothing" {
  var tallies = Tallies<Text>.new()
  tallies.add("full", Int.max_value(), day(1))
  expect tallies.add("full", 1, day(1)) fails Overflow {}
  expect tallies.add("new", -1, day(1)) fails NegativeIncrement { amount: -1 }
  expect tallies.totals == Map.of_pairs([("full", Int.max_value())]) and tallies.level() == 1
}

test "a key counts toward a threshold of 0 once it has been added, and only once" {
  var tallies = Tallies<Text>.new(Scale.listed([0, 0]))
  for _ in 0..3 { tallies.add("only", 0, day(1)) }
  expect tallies.level() == 1
}

fn expect_model(tallies: Tallies<Int>, rule: Rule, stream: [Increment]) {
  totals = totals_of(stream)
  expect tallies.totals == totals
  expect tallies.level() == rule.level(totals.values())
  expect tallies.next() == rule.goal(totals.values())
  expect rule.is_safe_date(stream, tallies.level(), tallies.reached_at())
}

test "tallies agree with a full sort" (rule: Rule, stream: List<Increment>) {
  var tallies = Tallies<Int>.new(rule.scale())
  for at, increment in stream {
    tallies.add(increment.key, increment.amount, day(increment.day))
    expect_model(tallies, rule, stream[..=at])
  }
}

fn tallies_of(rule: Rule, stream: [Increment]) -> Tallies<Int> {
  var tallies = Tallies<Int>.new(rule.scale())
  for increment in stream {
    tallies.add(increment.key, increment.amount, day(increment.day))
  }

  tallies
}

test "the date is exact when increments come in order" (rule: Rule, stream: List<Increment>) {
  tallies = tallies_of(rule, stream.sorted_by(increment => increment.day))
  expect tallies.reached_at() == rule.totals_reached_at(stream, tallies.level())
}
