fn first_thresholds(scale: Scale) -> List<Int> { [1, 2, 3, 4].filter_map(n => scale.threshold(n)) }

expect first_thresholds(Scale.standard()) == [1, 2, 3, 4]
expect first_thresholds(Scale.linear(50, 10)) == [50, 60, 70, 80]
expect first_thresholds(Scale.squares()) == [1, 4, 9, 16]
expect first_thresholds(Scale.listed([-5, 0, 0])) == [-5, 0, 0]
expect first_thresholds(Scale.listed([])) == []
expect first_thresholds(Scale.tabulated(3, n => n * n * n)) == [1, 8, 27]

test "a scale that falls is refused, with the level where it does" {
  expect Scale.listed([1, 5, 4, 3]) fails FallingScale { level: 3 }
  expect Scale.tabulated(9, n => -n) fails FallingScale { level: 2 }
  expect "{FallingScale { level: 3 }}" == "the threshold of level 3 is below the one before it"
}

test "a scale ends where its thresholds outgrow an Int" {
  most = Int.max_value()
  expect Scale.standard().threshold(most) == most and Scale.standard().rank(most) == most
  expect Scale.linear(most, 1).threshold(2) is none
  expect Scale.linear(1, most).threshold(3) is none
  expect Scale.squares().rank(most) == 3_037_000_499
  expect Scale.squares().threshold(3_037_000_500) is none
}

test "a score's rank is the last level whose threshold it meets" (score: Int) {
  scale = each(Scale.linear(7, 3), Scale.squares(), Scale.listed([-2, 4, 4, 9]))
  rank = scale.rank(score)
  if rank > 0 { expect scale.threshold(rank) is some(bar) and score >= bar }
  if scale.threshold(rank + 1) is some(bar) { expect score < bar }
}

test "a score that counts toward no level has a rank with no threshold" {
  scale = Scale.linear(50, 10)
  expect scale.threshold(scale.rank(49)) is none
}

test "any level can be asked for, and has a threshold just if some score gets there" (level: Int) {
  scale = each(Scale.standard(), Scale.linear(7, 3), Scale.squares(), Scale.listed([-2, 4, 4, 9]))
  expect (scale.threshold(level) is not none) == (1 <= level <= scale.rank(Int.max_value()))
}
