import eddington { DifferentScales, Goal, Scale, Scores }
import ./helpers { Small, scores_of }
import ./model { Dated, Rule, day }

test "three rides of at least three miles make level 3" {
  var rides = Scores.new()
  expect rides.level() == 0 and rides.next() == Goal { level: 1, threshold: 1, missing: 1 }
  for miles in [3, 0, 6, 1, 5] { rides.add(miles, day(1)) }
  expect rides.level() == 3 and rides.next() == Goal { level: 4, threshold: 4, missing: 2 }
}

test "the top of a scale has no next level" {
  var scores = Scores.new(Scale.listed([1, 1]))
  for _ in 0..5 { scores.add(Int.max_value(), day(1)) }
  expect scores.level() == 2 and scores.next() is none
}

test "the date is right when the newest ride comes first" {
  var rides = Scores.new()
  expect rides.reached_at() is none
  for (miles, number) in [(2, 9), (2, 8), (1, 7), (2, 5), (40, 3)] { rides.add(miles, day(number)) }
  expect rides.level() == 2 and rides.reached_at() == day(5)
}

test "a date keeps its microseconds, also before 1970" {
  at = day(each(-6_000_000, -1, 6_000_000)) + 1us
  var scores = Scores.new()
  scores.add(2, at)
  scores.add(2, at - 1us)
  expect scores.reached_at() == at
}

fn expect_model(scores: Scores, rule: Rule, stream: [Dated]) {
  all = stream.map(dated => dated.score)
  expect scores.level() == rule.level(all)
  expect scores.next() == rule.goal(all)
  expect scores.reached_at() == rule.reached_at(stream)
}

fn follow_model(rule: Rule, stream: [Dated]) {
  var scores = Scores.new(rule.scale())
  for at, dated in stream {
    scores.add(dated.score, day(dated.day))
    expect_model(scores, rule, stream[..=at])
  }
}

test "small scores agree with a full sort" (rule: Rule, stream: List<(Small, u8)>) {
  follow_model(rule, stream.map(((score, number)) => Dated { score, day: number }))
}

test "any scores agree with a full sort" (rule: Rule, stream: List<Dated>) {
  follow_model(rule, stream)
}

test "two trackers at level 2 can merge into level 4" {
  var spring = scores_of([Dated { score: 9, day: 1 }, Dated { score: 4, day: 2 }])
  spring.merge(scores_of([Dated { score: 5, day: 7 }, Dated { score: 6, day: 3 }]))
  expect spring.level() == 4 and spring.reached_at() == day(7)
}

test "a merge needs equal scales, and they needn't be copies of one" {
  var scores = scores_of([Dated { score: 9, day: 1 }], Rule.uneven.scale())
  expect scores.merge(
    scores_of([Dated { score: 9, day: 1 }], Rule.squares.scale())
  ) fails DifferentScales {}
  expect scores.merge(Scores.new(Scale.listed([-1, 0]))) fails DifferentScales {}
  expect scores.level() == 1
  scores.merge(scores_of([Dated { score: 9, day: 1 }], Rule.uneven.scale()))
  expect scores.level() == 2
}

test "merged trackers agree with a sort of all their scores" (
  rule: Rule,
  parts: List<List<(Small, u8)>>,
) {
  var whole = Scores.new(rule.scale()), stream = List<Dated>()
  for at, part in parts {
    dated = part.map(((score, number)) => Dated { score, day: number })
    var scores = scores_of(dated, rule.scale())

    // Merging both ways also merges trackers that came from merges.
    if at % 2 == 0 { swap(edit whole, edit scores) }
    whole.merge(scores)
    stream.extend(dated)
    expect_model(whole, rule, stream)
  }
}
