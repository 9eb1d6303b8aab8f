// A program that uses the package: a cyclist's rides, a scholar's citations, and a million scores
// in a sketch.

import eddington { Scale, Scores, Sketch, Tallies }
import time

fn june(day: Int) -> Moment {
  time.parse("2026-06-{day.zero_pad(2)}T18:00:00Z") else panic("June has no day {day}")
}

// Each day's ride is a finished score. Two devices recorded them, so their trackers are merged.
fn cyclist() {
  var watch = Scores.new(), phone = Scores.new()
  for (day, miles) in [(1, 12), (2, 3), (6, 30), (9, 5)] { watch.add(miles, june(day)) }
  for (day, miles) in [(14, 5), (7, 8), (4, 21)] { phone.add(miles, june(day)) }
  watch.merge(phone)

  Console.print("Eddington number: {watch.level()}")
  if watch.reached_at() is some(at) { Console.print("  reached at {at}") }
  if watch.next() is some(goal) {
    Console.print("  for {goal.level}, ride {goal.threshold} miles on {goal.missing} more days")
  }
}

// A paper's citations keep growing. On this scale, level n takes n papers with 10n citations each.
fn scholar() {
  var papers = Tallies<Text>.new(Scale.linear(10, 10))
  papers.add("Moths", 41, june(1))
  papers.add("Owls", 18, june(2))
  papers.add("Bats", 22, june(3))
  papers.add("Owls", 9, june(20))

  Console.print("w-index: {papers.level()}")
  plan = papers.cheapest_plan() else return
  Console.print("  {plan.goal.level} takes {plan.cost} more citations")
  for top_up in plan.top_ups { Console.print("    {top_up.amount} of {top_up.key}") }
  if plan.new_keys > 0 {
    Console.print("    {plan.goal.threshold} each of {plan.new_keys} new papers")
  }
}

fn crowd() {
  var exact = Scores.new(), sketch = Sketch.new(precision: 100)
  at = june(30)
  for score in 1..=1_000_000 {
    exact.add(score, at)
    sketch.add(score, at)
  }

  Console.print("A million scores: level {exact.level()}, sketched as {sketch.level()}")
}

fn main() {
  cyclist()
  scholar()
  crowd()
}
