import eddington { Goal, Scale, Scores }
import ./model { Dated, Rule, day }

// Small scores often tie, with each other and with a threshold.
type Small = Int where -2 <= it <= 20

test "three rides of at least three miles make level 3" {
  var rides = Scores.new()
  expect rides.level() == 0 and rides.next() == Goal { level: 1, threshold: 1, missing: 1 }
  for miles in [3, 0, 6, 1, 5] { rides.add(miles, day(1)) }
  expect rides.level() == 3 and rides.next() == Goal { level: 4, threshold: 4, missing: 2 }
}

test "the top of a scale has no next level" {
  var scores = Scores.new(Scale.listed([1, 1]))
  for _ in 0..5 { scores.add(Int.max_value(), day(1)) }
  expect scores.level() == 2 and scores.next() is none
}

test "the date is right when the newest ride comes first" {
  var rides = Scores.new()
  expect rides.reached_at() is none
  for (miles, number) in [(2, 9), (2, 8), (1, 7), (2, 5), (40, 3)] { rides.add(miles, day(number)) }
  expect rides.level() == 2 and rides.reached_at() == day(5)
}

fn expect_model(scores: Scores, rule: Rule, stream: [Dated]) {
  all = stream.map(dated => dated.score)
  expect scores.level() == rule.level(all)
  expect scores.next() == rule.goal(all)
  expect scores.reached_at() == rule.reached_at(stream)
}

fn follow_model(rule: Rule, stream: [Dated]) {
  var scores = Scores.new(rule.scale())
  for at, dated in stream {
    scores.add(dated.score, day(dated.day))
    expect_model(scores, rule, stream[..=at])
  }
}

test "small scores agree with a full sort" (rule: Rule, stream: List<(Small, u8)>) {
  follow_model(rule, stream.map(((score, number)) => Dated { score, day: number }))
}

test "any scores agree with a full sort" (rule: Rule, stream: List<Dated>) {
  follow_model(rule, stream)
}
