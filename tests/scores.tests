import eddington { Goal, Scale, Scores }
import ./model { Rule }

// Small scores often tie, with each other and with a threshold.
type Small = Int where -2 <= it <= 20

test "three rides of at least three miles make level 3" {
  var rides = Scores.new()
  expect rides.level() == 0 and rides.next() == Goal { level: 1, threshold: 1, missing: 1 }
  for miles in [3, 0, 6, 1, 5] { rides.add(miles) }
  expect rides.level() == 3 and rides.next() == Goal { level: 4, threshold: 4, missing: 2 }
}

test "the top of a scale has no next level" {
  var scores = Scores.new(Scale.listed([1, 1]))
  for _ in 0..5 { scores.add(Int.max_value()) }
  expect scores.level() == 2 and scores.next() is none
}

fn follow_model(rule: Rule, stream: [Int]) {
  var scores = Scores.new(rule.scale())
  for at, score in stream {
    scores.add(score)
    expect scores.level() == rule.level(stream[..=at])
    expect scores.next() == rule.goal(stream[..=at])
  }
}

test "small scores agree with a full sort" (rule: Rule, stream: List<Small>) {
  follow_model(rule, stream.map(score => Int(score)))
}

test "any scores agree with a full sort" (rule: Rule, stream: List<Int>) {
  follow_model(rule, stream)
}
