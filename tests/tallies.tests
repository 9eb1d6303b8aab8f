import eddington { DifferentScales, Goal, NegativeIncrement, Overflow, Scale, Tallies }
import ./helpers { entries_of, on_day_1, tallies_of }
import ./model { Increment, Rule, day, least_cost, totals_of }

test "citations raise a scholar's level" {
  var papers = tallies_of(on_day_1([("moths", 1), ("owls", 5), ("bats", 0)]))
  expect papers.level() == 1 and papers.next() == Goal { level: 2, threshold: 2, missing: 1 }
  papers.add("moths", 1, day(4))
  expect papers.level() == 2 and papers.totals.get("moths") == 2
  papers.add("owls", 1, day(9))
  expect papers.reached_at() == day(4)
}

test "a refused increment changes nothing" {
  var tallies = Tallies<Text>.new()
  tallies.add("full", Int.max_value(), day(1))
  expect tallies.add("full", 1, day(1)) fails Overflow {}
  expect tallies.add("new", -1, day(1)) fails NegativeIncrement { amount: -1 }
  expect tallies.totals == Map.of_pairs([("full", Int.max_value())]) and tallies.level() == 1
}

test "a key counts toward a threshold of 0 once it has been added, and only once" {
  var tallies = Tallies<Text>.new(Scale.listed([0, 0]))
  for _ in 0..3 { tallies.add("only", 0, day(1)) }
  expect tallies.level() == 1
}

fn expect_model(tallies: Tallies<Int>, rule: Rule, stream: [Increment]) {
  totals = totals_of(stream)
  expect tallies.totals == totals
  expect tallies.level() == rule.level(totals.values())
  expect tallies.next() == rule.goal(totals.values())
  expect tallies.reached_at() == rule.totals_reached_at(stream, tallies.level())
}

test "tallies agree with a full sort" (rule: Rule, stream: List<Increment>) {
  var tallies = Tallies<Int>.new(rule.scale())
  for at, increment in stream {
    tallies.add(increment.key, increment.amount, day(increment.day))
    expect_model(tallies, rule, stream[..=at])
  }
}

test "a merge adds up the totals of a key that both sides have" {
  var journal = Tallies<Text>.new(), preprints = Tallies<Text>.new()
  for title in ["moths", "owls"] {
    journal.add(title, 1, day(3))
    preprints.add(title, 1, day(5))
  }

  journal.merge(preprints)
  expect journal.level() == 2 and journal.reached_at() == day(5)
  expect journal.total("owls") == 2 and journal.total("bats") == 0
}

test "a refused merge changes nothing" {
  var tallies = Tallies<Text>.new(), other = Tallies<Text>.new()
  tallies.add("full", Int.max_value(), day(1))
  for key in ["first", "full"] { other.add(key, 5, day(2)) }
  expect tallies.merge(other) fails Overflow {}
  expect tallies.merge(Tallies<Text>.new(Scale.squares())) fails DifferentScales {}
  expect tallies.totals.size == 1 and tallies.level() == 1 and tallies.reached_at() == day(1)
}

test "merged tallies agree with a sort of all their totals" (
  rule: Rule,
  parts: List<List<Increment>>,
) {
  var whole = Tallies<Int>.new(rule.scale()), stream = List<Increment>()
  for at, part in parts {
    var tallies = tallies_of(entries_of(part), rule.scale())
    if at % 2 == 0 { swap(edit whole, edit tallies) }
    whole.merge(tallies)
    stream.extend(part)
    expect_model(whole, rule, stream)
  }
}

test "the cheapest plan tops up the nearest keys, and the oldest of those that tie" {
  papers = tallies_of(on_day_1([("ants", 0), ("bats", 1), ("cats", 9), ("dogs", 2), ("eels", 1)]))
  plan = papers.cheapest_plan() else panic("the scale has no top")
  expect plan.goal == Goal { level: 3, threshold: 3, missing: 2 }
  expect plan.top_ups.map(top_up => "{top_up.key}+{top_up.amount}") == ["dogs+1", "bats+2"]
  expect plan.new_keys == 0 and plan.cost == 3
}

test "a plan can cost more than an Int holds" {
  var tallies = Tallies<Text>.new(Scale.listed([1, Int.max_value()]))
  tallies.add("only", 1, day(1))
  plan = tallies.cheapest_plan() else panic("there's a second level")
  expect plan.new_keys == 1 and plan.cost == 2 * i128(Int.max_value()) - 1
}

test "a plan reaches the next level, and nothing cheaper does" (
  rule: Rule,
  stream: List<Increment>,
) {
  var tallies = tallies_of(entries_of(stream), rule.scale())
  totals = totals_of(stream).values()
  plan = tallies.cheapest_plan() else {
    expect rule.goal(totals) is none
    return
  }

  expect plan.goal == rule.goal(totals)
  expect plan.cost == least_cost(totals, plan.goal)

  var spent = 0
  for top_up in plan.top_ups {
    tallies.add(top_up.key, top_up.amount, day(0))
    spent += top_up.amount
  }

  for n in 0..plan.new_keys {
    tallies.add(100 + n, max(plan.goal.threshold, 0), day(0))
    spent += tallies.total(100 + n)
  }

  expect tallies.level() == plan.goal.level and spent == plan.cost
}
