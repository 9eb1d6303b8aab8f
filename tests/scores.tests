// The level, date and goals of the exact tracker of finished scores.

import eddington { DifferentScales, Goal, Scale, Scores }
import ./helpers { Level, Small, scores_of, undated }
import ./model { Dated, Rule, day }

test "three rides of at least three miles make level 3" {
  var rides = Scores.new()
  expect rides.level() == 0 and rides.next() == Goal { level: 1, threshold: 1, missing: 1 }
  for miles in [3, 0, 6, 1, 5] { rides.add(miles, day(1)) }
  expect rides.level() == 3 and rides.next() == Goal { level: 4, threshold: 4, missing: 2 }
}

test "the top of a scale has no next level" {
  var scores = Scores.new(Scale.listed([1, 1]))
  for _ in 0..5 { scores.add(Int.max_value(), day(1)) }
  expect scores.level() == 2 and scores.next() is none
}

test "the date is right when the newest ride comes first" {
  var rides = Scores.new()
  expect rides.reached_at() is none
  for (miles, number) in [(2, 9), (2, 8), (1, 7), (2, 5), (40, 3)] { rides.add(miles, day(number)) }
  expect rides.level() == 2 and rides.reached_at() == day(5)
}

test "a date keeps its microseconds, also before 1970" {
  at = day(each(-6_000_000, -1, 6_000_000)) + 1us
  var scores = Scores.new()
  scores.add(2, at)
  scores.add(2, at - 1us)
  expect scores.reached_at() == at
}

fn expect_model(scores: Scores, rule: Rule, stream: [Dated]) {
  all = stream.map(dated => dated.score)
  expect scores.level() == rule.level(all)
  expect scores.next() == rule.goal(all)
  expect scores.reached_at() == rule.reached_at(stream)
}

fn follow_model(rule: Rule, stream: [Dated]) {
  var scores = Scores.new(rule.scale())
  for at, dated in stream {
    scores.add(dated.score, day(dated.day))
    expect_model(scores, rule, stream[..=at])
  }
}

test "small scores agree with a full sort" (rule: Rule, stream: List<(Small, u8)>) {
  follow_model(rule, stream.map(((score, number)) => Dated { score, day: number }))
}

test "any scores agree with a full sort" (rule: Rule, stream: List<Dated>) {
  follow_model(rule, stream)
}

test "two trackers at level 2 can merge into level 4" {
  var spring = scores_of([Dated { score: 9, day: 1 }, Dated { score: 4, day: 2 }])
  spring.merge(scores_of([Dated { score: 5, day: 7 }, Dated { score: 6, day: 3 }]))
  expect spring.level() == 4 and spring.reached_at() == day(7)
}

test "a merge needs equal scales, and they needn't be copies of one" {
  var scores = scores_of([Dated { score: 9, day: 1 }], Rule.uneven.scale())
  expect scores.merge(
    scores_of([Dated { score: 9, day: 1 }], Rule.squares.scale())
  ) fails DifferentScales {}
  expect scores.merge(Scores.new(Scale.listed([-1, 0]))) fails DifferentScales {}
  expect scores.level() == 1
  scores.merge(scores_of([Dated { score: 9, day: 1 }], Rule.uneven.scale()))
  expect scores.level() == 2
}

test "merged trackers agree with a sort of all their scores" (
  rule: Rule,
  parts: List<List<(Small, u8)>>,
) {
  var whole = Scores.new(rule.scale()), stream = List<Dated>()
  for at, part in parts {
    dated = part.map(((score, number)) => Dated { score, day: number })
    var scores = scores_of(dated, rule.scale())

    // Merging both ways also merges trackers that came from merges.
    if at % 2 == 0 { swap(edit whole, edit scores) }
    whole.merge(scores)
    stream.extend(dated)
    expect_model(whole, rule, stream)
  }
}

test "finished scores say what any level lacks" {
  rides = scores_of(undated([3, 0, 6, 1, 5]))
  expect rides.level() == 3
  expect rides.goal_for(4) == Goal { level: 4, threshold: 4, missing: 2 }
  expect rides.goal_for(5) == Goal { level: 5, threshold: 5, missing: 3 }
  expect rides.goal_for(7) == Goal { level: 7, threshold: 7, missing: 7 }
  expect rides.goal_for(2) == Goal { level: 2, threshold: 2, missing: 0 }
  expect rides.goal_for(each(0, -1, Int.min_value())) is none
}

test "a level past the top of a list has no goal" {
  rides = scores_of(undated([3, 0, 6, 1, 5]), Scale.listed([5, 10, 10, 42]))
  expect rides.goal_for(4) == Goal { level: 4, threshold: 42, missing: 4 }
  expect rides.goal_for(5) is none
}

test "a merge keeps the scores that count toward a far level" {
  var ours = scores_of(undated([1, 1, 100])), theirs = scores_of(undated([2, 2, 2, 50]))
  if each(false, true) { swap(edit ours, edit theirs) }
  ours.merge(theirs)
  expect ours.level() == 2
  expect ours.goal_for(50) == Goal { level: 50, threshold: 50, missing: 48 }
  expect ours.goal_for(51) == Goal { level: 51, threshold: 51, missing: 50 }
  expect ours.goal_for(101) == Goal { level: 101, threshold: 101, missing: 101 }
}

test "any goal of finished scores agrees with a full sort" (
  rule: Rule,
  ours: List<Small>,
  theirs: List<Small>,
  level: Level,
) {
  all = (ours + theirs).map(score => Int(score))
  var scores = scores_of(undated(all[..ours.size]), rule.scale())
  expect scores.goal_for(level) == rule.goal_for(all[..ours.size], level)
  scores.merge(scores_of(undated(all[ours.size..]), rule.scale()))
  expect scores.goal_for(level) == rule.goal_for(all, level)
  expect scores.goal_for(scores.level() + 1) == scores.next()
}
