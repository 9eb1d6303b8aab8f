# eddington
A Stet package that tracks the largest number n for which n items each reached at least n: a cyclist's Eddington number, or a scholar's h-index. It gives the level, when it was reached and what any other requires, on any rising scale, and trackers can be merged.

Add it to your project with `stet add PATH_TO_THIS_FOLDER local/eddington`, and then:

```stet
import local/eddington { Scale, Scores, Tallies }

fn main() {
  now = Clock.now()

  // Finished scores: the miles of each day's ride.
  var rides = Scores.new()
  for miles in [3, 0, 6, 1, 5] { rides.add(miles, now) }
  Console.print("level {rides.level()}")  // level 3
  if rides.next() is some(goal) {
    Console.print("{goal.missing} more rides of {goal.threshold} miles")  // 2 more rides of 4 miles
  }

  // Increments: the citations of each paper. Here level n takes n papers with 10n citations.
  var papers = Tallies<Text>.new(Scale.linear(10, 10))
  papers.add("Moths", 41, now)
  papers.add("Owls", 12, now)
  papers.add("Owls", 5, now)
  plan = papers.cheapest_plan() else return
  for top_up in plan.top_ups { Console.print("{top_up.key} needs {top_up.amount}") }  // Owls needs 3
}
```

demo/main.stet is a longer example, with dates, a merge and a sketch.

## Trackers
| Tracker | Takes | Its level is | It keeps |
|-|-|-|-|
| `Scores.new(scale)` | `add(score, at)` | exact | at most 2 × level entries |
| `Tallies<K>.new(scale)` | `add(key, amount, at)` | exact | every increment and closing, and a total and a time for each key |
| `Sketch.new(scale, precision = 100)` | `add(score, at)` | low by less than 1 part in `precision` | at most 64 × `precision` counters |
| `KeyedSketch<K>.new(scale, capacity = 10_000)` | `add(key, amount, at)` | exact until `has_forgotten()`, and then perhaps low | at most `capacity` keys, or 2 × level if that's more |

Scores and amounts are Ints, and `at` is a Moment. For fractions, count in a smaller unit: with hundredths of a mile, use `Scale.linear(100, 100)`.

`Tallies` takes memory for each increment, with a copy of its key, since its true date depends on them all. A merge takes time and memory for each increment and closing that it brings in. If you can't afford that, use a `KeyedSketch`.

When a `KeyedSketch` has too many keys, it keeps the half with the highest totals and forgets the rest. There's no bound on how low its level may be. It does well when some keys are much busier than the rest, and badly when each key is forgotten before its next increment. Its `total(key)` is what a key has been given since it was last forgotten, and its level and goal go by that.

**Idle keys can fill half the capacity for good, so the capacity has to allow for all the keys that grow at the same time.** Give it at least twice as many as those, and many times the level that you expect. With the default capacity, 10,000 idle keys of 2 hold the sketch at level 2 while 6,000 others climb to 100 in turns.

`has_forgotten()` says, in constant time, whether the sketch has ever forgotten a key. That includes a key with a total of 0, and one forgotten by a sketch that was merged into it. While it's false, the level, totals and goals are those of `Tallies`.

| Every tracker has | What it does |
|-|-|
| `level()` | Returns the level. |
| `next()` | Returns a `Goal`: for `level`, `missing` more items have to reach `threshold`. It's none at the top of the scale. A sketch's goal is what it needs to show that level, so a key that a `KeyedSketch` forgot has to reach `threshold` again. |
| `goal_for(level)` | Returns the `Goal` of any level. For the one that the tracker shows, or a lower one, `missing` is 0. It's none below level 1 or past the top of the scale. |
| `reached_at()` | Returns when the level was reached, or none at level 0. `Scores` and `Tallies` give the true time, however the input was ordered, split or merged, so it moves earlier if older input arrives that reaches the level sooner. A sketch's date is never early, but may be late. |
| `merge(other)` | Adds all that another tracker of the same type has seen. The totals of a key that both have are added up. |

**A sketch's date can be very late after a merge, or after input that's out of order.** A sketch dates a new level by the latest time that it has seen, even that of a score which counts toward nothing. So one mistyped year dates every later level.

`Tallies` also has `total(key)`, the Map `totals`, and `cheapest_plan()` for the next level. A `Plan` has the `top_ups` for keys that exist, how many `new_keys` are needed too, and the `cost` of it all.

An `add` or a `close` takes constant or logarithmic time, amortized. `Scores.reached_at` and `Scores.goal_for` take time in proportion to the level that you have. In the other trackers, `goal_for` and the plans go through the keys or counters that are kept, however high the level that you name. `Sketch.merge` goes through the counters of both sides, however small the other one is.

`Tallies.reached_at` answers at once while the increments come in order of time (ties are fine), whatever you've closed. After one that's out of order, or a merge that brings in any, each call sorts a copy of them all, so ask once, after a batch. That ends when the level is raised by an increment that's no earlier than any other in the tally. So a mistyped year in the future keeps it slow.

A call that's refused changes nothing. `merge` fails with `DifferentScales` or `DifferentPrecisions`, a keyed `add` with `NegativeIncrement`, and either with `Overflow` if a total or a count would outgrow an Int. `Tallies` can also fail with `TooLate`, as below.

## A sketch's far goals
A sketch's goal goes by what it has kept. It may ask for more than an exact tracker would, but never for less.

```stet
import local/eddington { Sketch }

fn main() {
  var sketch = Sketch.new()
  for score in 1..=1200 { sketch.add(score, Clock.now()) }
  for level in [1000, 1001] {
    goal = sketch.goal_for(level) else return
    Console.print("{goal.missing} more of {goal.threshold}")  // 799 more of 1000, 808 more of 1008
  }
}
```

**A `Sketch` may ask for a higher threshold than the scale's.** It rounds scores down, so it would count a score of 1,001 as 1,000. Past its next level, it asks for the lowest score that it wouldn't round below the level that you named. That's the threshold of a level which is higher by less than 1 part in `precision`. Up to level 2 × `precision`, nothing is rounded.

If the scale ends before there's such a score, it asks for the top level's threshold. A score that meets that is never rounded, so no goal asks for more scores than the level that you named. An endless scale's top is the last threshold that fits an Int.

A `KeyedSketch` always gives the scale's threshold, and counts the keys whose `total` has reached it.

## Far plans and closed keys
Only `Tallies` has these.

```stet
import local/eddington { Tallies, TooLate }

fn end_of_day(number: Int) -> Moment { Moment.epoch() + 24h * number }

fn main() {
  var days = Tallies<Text>.new()
  for at, (name, miles) in [("mon", 3), ("tue", 3), ("wed", 5)] {
    days.add(name, miles, end_of_day(at + 1) - 6h)
    days.close(name, end_of_day(at + 1))
  }

  days.add("thu", 1, end_of_day(4) - 15h)

  goal = days.goal_for(100) else return
  Console.print("{goal.missing} more days of {goal.threshold}")  // 100 more days of 100

  // Monday and Tuesday are nearer to 5 miles than Thursday is, but they're over.
  plan = days.cheapest_plan_for(5) else return
  for top_up in plan.top_ups { Console.print("{top_up.key} needs {top_up.amount}") }  // thu needs 4
  Console.print("and {plan.new_keys} new days")  // and 3 new days

  // Monday's ride can be uploaded late, but Thursday's can't go to Monday.
  days.add("mon", 2, end_of_day(1) - 1h)
  days.add("mon", 2, end_of_day(4) - 1h) catch TooLate(_) { Console.print("mon is over") }
}
```

| Call | What it does |
|-|-|
| `cheapest_plan_for(level)` | Returns the `Plan` for the goal of any level. For a level that you have, it's empty and costs 0. |
| `close(key, at)` | Closes a key of `Tallies` for good, or moves its closing earlier. The key needn't have been added, and closing doesn't make it exist. |
| `closed_at(key)` | Returns when a key was closed, or none. |
| `late_key(other)` | Returns a key that makes it too late to merge `other` (any one of several), or none. |

No plan tops up a closed key, whatever its closing time, and a plan's new keys have to be ones that were neither added nor closed. A closed key still counts toward levels, goals and dates. After a merge, a key is closed if it was on either side, at the earlier time.

An `add`, a `close` or a `merge` fails with `TooLate` if it would leave a key with an increment later than its closing, even one of 0. It comes after `NegativeIncrement` or `DifferentScales`, and before `Overflow`. It doesn't hold the key, so one function can use tallies with any types of key. After a merge is refused, `late_key` finds one at fault.

## Scales
Level n takes n items that each reached the threshold of level n.

| Scale | Thresholds |
|-|-|
| `Scale.standard()`, the default | 1, 2, 3, … |
| `Scale.linear(50, 10)` | 50, 60, 70, … |
| `Scale.squares()` | 1, 4, 9, … |
| `Scale.listed([5, 10, 10, 42])` | Those four, so level 4 is the top |
| `Scale.tabulated(1000, n => n * n * n)` | Your formula's, up to level 1000 |

The last two fail with `FallingScale` if a threshold is below the one before it. `threshold(level)` reads a scale, and is none at level 0 or past the top. `rank(score)` gives the highest level that a score counts toward, or 0.

## What's proved
Levels:
- The level of `Scores` and `Tallies` is the one that a full sort of all the scores or totals gives, also after merges.
- `Tallies` adds each increment to its own key's total, and to no other.
- No tracker's level falls. After a merge it's at least as high as each side's.
- `Scores` never discards a score that meets the threshold of a higher level.
- Neither sketch ever overstates the level, and a `Sketch`'s is low by less than 1 part in `precision`, also after merges.
- A `KeyedSketch`'s level and totals are exact while it has seen no more keys than its capacity. They stay exact in a merge if both sides were exact, and all their keys fit in the one that's merged into.
- While `has_forgotten()` is false, a `KeyedSketch` has the real total of every key, and its level and goals are the ones that those totals give. It turns true only when a key is lost or such a sketch is merged in, and then it stays true.
- A `KeyedSketch` keeps a key's total whole or forgets all of it. It never forgets a key that has reached the next level's threshold, but may forget one that's on its way there.
- When it forgets a key, it keeps at least half its capacity in keys (rounded down), and none of them has a lower total.

Dates:
- `Scores` gives the first moment by which its scores reach its level, in whatever order they came, also after merges.
- `Tallies` gives the first moment by which its increments reach its level, counting each one at or before that moment, in whatever order they came, also after merges. A key counts from its earliest increment, even one of 0.
- The sketches never give a date by which the real scores or totals hadn't reached the level. It's always a time that they were given: the latest that they had seen when the level rose. After a merge, a level that one side had keeps that side's date, or the earlier one if both had it.

Goals, for any level that you name:
- There's a goal unless that level is below 1, or no score could meet its threshold.
- `missing` is 0 when the tracker shows that level or a higher one, and only then.
- Naming the next level gives the same goal as `next`.
- A goal of `Scores` or `Tallies` says exactly how many items are missing.
- A sketch's goal never has a lower threshold, or fewer missing, than the real scores or totals would give, also after merges. So meeting it is always enough for the real level.
- Each score that meets a `Sketch`'s next goal leaves one fewer missing, and the last one raises the level.
- Once you `add` the scores that a `Sketch`'s far goal asks for, it shows that level or a higher one, whatever other scores come between them. That holds for any level, but the proof leaves out a merge along the way.
- A `Sketch`'s threshold is at most that of a level about 1 part in `precision` higher. Every score that meets that higher threshold is counted, but lower ones may not be, so `missing` can be far above the real number.
- A `Sketch` counts every score that meets the top level's threshold toward each goal, also after merges, and shows the top level just when you have it. No goal has a higher threshold than the top level's, or more missing than the level that you named.
- A `KeyedSketch`'s goal says exactly how many keys are missing by the totals that it has kept, so forgotten increments don't count. Each key whose `total` an `add` brings to the threshold leaves one fewer missing, and with none left it shows that level.

Plans:
- `Tallies` has a plan for each level that has a goal, and for no other. Naming the next level gives the same plan as `cheapest_plan`.
- A plan tops up no closed key. Its increments are all accepted, and give the level that you named, unless yours was higher.
- They add up to its `cost`, and no increments with a smaller sum would do without adding to a closed key.

Closed keys:
- A closed key never has an increment later than its closing, in any order of adds, closings and merges. A call that would give it one is refused.
- `late_key` gives a key just when one side has an increment later than the other's closing, and that key has one.
- A key's closing is the earliest that was accepted, on either side of a merge.
- `close` changes nothing but that key's closing, so no level, total, goal or date.

The rest:
- Between calls, `Scores` keeps at most 2 × level entries, `Sketch` 64 × `precision` counters, and `KeyedSketch` `capacity` keys, or 2 × level if that's more.
- Each scale has the thresholds in the table above, and a list or a formula is refused just when it falls.
- A refused call changes nothing. The exact trackers refuse only a negative increment, an overflow, a merge of different scales, or an increment later than a closing.

The proofs cover calls that return, and keys of Int, Text and `time.Date`. They don't rule out a panic or an endless loop, and say nothing of time or of bytes of memory. Your own release proves some of them again for your type of key.

## What's checked at run time
A precision, a capacity and a linear scale's numbers have to be at least 1. Whenever `Tallies` sorts its increments to find a date, it checks that they reach its level. Some indexes, sums and internal conditions are checked too. Any of these panics if it fails.

## What's only tested
- That `Tallies` sorts to find a date only in the cases given above, and that a `KeyedSketch`'s memory doesn't grow with its stream.
- That a `Sketch`'s far goal is the least that would do: no fewer scores of its threshold would show the level, and the threshold is raised no further than it has to be.
- The order of a plan's top-ups, that of keys that tie it picks the one that was added first (whatever their dates), and that a key which exists is picked before a new one.
- That a `KeyedSketch` treats keys that tie alike (each is about as likely to stay), that it frees the memory of those it forgets, and that small increments to one key at a time get to its goal.
- Which scales count as the same, which failure a refused call gives, what it says, and the defaults.

Most are compared with a slow model that keeps and sorts everything, on short streams with many ties and on wide ones with hundreds of keys and amounts of every size. test/large.stet runs streams of two million scores through each tracker, checks the answers, and prints the times. test/long_history.stet dates two million increments in order, backwards, shuffled and merged, asks after each of a million that follow a merge, and allows 10 seconds for each. test/closed_keys.stet closes a million keys, merges them and plans for the highest level, with the same limit. test/far_goals.stet asks for the goals of sketches that keep a million counters or two million keys. test/release_with_dates.sh releases programs that import the package and merge trackers keyed by date. slow/release_key_types.sh does so for nine types of key, in some two minutes, so run it by hand after you change a keyed tracker.
