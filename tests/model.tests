// A slow, plain version of the spec, which keeps every score and sorts them all. It calls nothing
// of the package's, apart from building the scale that goes with each Rule.

import eddington { Goal, Scale }

pub type Rule = standard | from_three_by_two | squares | uneven

// It starts below zero, has ties, and is short enough for tests to reach its top.
const uneven: List<Int> = [-1, 0, 2, 2, 2, 7]

pub fn Rule.scale(self) -> Scale {
  match self {
    :standard => Scale.standard()
    :from_three_by_two => Scale.linear(3, 2)
    :squares => Scale.squares()
    :uneven => Scale.listed(uneven) catch _ { panic("the list rises") }
  }
}

pub fn Rule.threshold(self, level: Int) -> Int? {
  match self {
    :standard => level
    :from_three_by_two => 2 * level + 1
    :squares => level * level
    :uneven => uneven.get(level - 1)
  }
}

pub fn Rule.level(self, scores: [Int]) -> Int {
  var level = 0
  for at, score in scores.sorted().reversed() {
    if @threshold(at + 1) is some(threshold) and score >= threshold { level = at + 1 }
  }

  level
}

pub fn Rule.goal(self, scores: [Int]) -> Goal? { @goal_for(scores, @level(scores) + 1) }

// Adds scores at a level's threshold until that level is reached.
pub fn Rule.goal_for(self, scores: [Int], level: Int) -> Goal? {
  if level < 1 { return none }
  threshold = try @threshold(level)
  var more = copy scores
  while @level(more) < level { more.push(threshold) }
  Goal { level, threshold, missing: more.size - scores.size }
}

pub data Dated { score: Int, day: u8 }

pub fn day(number: Int) -> Moment { Moment.epoch() + 24h * number }

// The first day by whose end the scores so far had reached the level that all of them do.
pub fn Rule.reached_at(self, stream: [Dated]) -> Moment? {
  level = @level(stream.map(dated => dated.score))
  if level == 0 { return none }
  first = stream
    .map(dated => dated.day)
    .sorted()
    .first_where(
      last => @level(stream.filter(dated => dated.day <= last).map(dated => dated.score)) == level
    )
  day(try first)
}

// With few keys and small amounts, totals often tie and cross one threshold at a time.
pub type Few = Int where 0 <= it <= 7
pub data Increment { key: Few, amount: Few, day: u8 }

pub fn totals_of(stream: [Increment]) -> Map<Int, Int> {
  var totals = Map<Int, Int>()
  for increment in stream { totals.get_or_insert(increment.key, 0) += increment.amount }
  totals
}

// The first day by whose end the totals so far had reached a level.
pub fn Rule.totals_reached_at(self, stream: [Increment], level: Int) -> Moment? {
  if level == 0 { return none }
  first = Set.of(stream.map(increment => increment.day))
    .keys()
    .sorted()
    .first_where(
      last => @level(totals_of(stream.filter(increment => increment.day <= last)).values()) >= level
    )
  day(try first)
}

// Whether a level's date lies between the day when it was really reached and the stream's last day.
pub fn Rule.is_safe_date(self, stream: [Increment], level: Int, date: Moment?) -> Bool {
  earliest = @totals_reached_at(stream, level) else return level == 0 and date is none
  date is some(at) and at >= earliest and stream.any(increment => day(increment.day) == at)
}

// Tries raising every subset of the totals to the threshold, and making up the rest with new keys.
pub fn least_cost(totals: [Int], goal: Goal) -> Int {
  var least = Int.max_value()
  for subset in 0..1 << totals.size {
    var cost = 0, members = 0
    for at, total in totals {
      if ((subset >> at) & 1) == 0 { continue }
      cost += max(goal.threshold - total, 0)
      members += 1
    }

    least = min(least, cost + max(goal.level - members, 0) * max(goal.threshold, 0))
  }

  least
}

// A sketch's level and date, with every time that it has seen.
pub data Diary { level: Int = 0, date: Moment? = none, times: List<Moment> = [] }

pub fn Diary.add(edit self, at: Moment, level: Int) {
  @times.push(at)
  if level > @level { @date = @times.max() }
  @level = level
}

pub fn Diary.merge(edit self, other: Diary, level: Int) {
  @times.extend(other.times)
  sides = [(@level, @date), (other.level, other.date)].filter(side => side.0 == level)
  @date = if sides.is_empty() { @times.max() } else { sides.filter_map(side => side.1).min() }
  @level = level
}
