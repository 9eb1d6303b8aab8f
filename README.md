# eddington
A Stet package that tracks the largest number n for which n items each reached at least n: a cyclist's Eddington number, or a scholar's h-index. It gives the level, when it was reached and what the next one requires, on any rising scale, and trackers can be merged.

Add it to your project with `stet add PATH_TO_THIS_FOLDER local/eddington`, and then:

```stet
import local/eddington { Scale, Scores, Tallies }

fn main() {
  now = Clock.now()

  // Finished scores: the miles of each day's ride.
  var rides = Scores.new()
  for miles in [3, 0, 6, 1, 5] { rides.add(miles, now) }
  Console.print("level {rides.level()}")  // level 3
  if rides.next() is some(goal) {
    Console.print("{goal.missing} more rides of {goal.threshold} miles")  // 2 more rides of 4 miles
  }

  // Increments: the citations of each paper. Here level n takes n papers with 10n citations.
  var papers = Tallies<Text>.new(Scale.linear(10, 10))
  papers.add("Moths", 41, now)
  papers.add("Owls", 12, now)
  papers.add("Owls", 5, now)
  plan = papers.cheapest_plan() else return
  for top_up in plan.top_ups { Console.print("{top_up.key} needs {top_up.amount}") }  // Owls needs 3
}
```

demo/main.stet is a longer example, with dates, a merge and a sketch.

## Trackers
| Tracker | Takes | Its level is | It keeps |
|-|-|-|-|
| `Scores.new(scale)` | `add(score, at)` | exact | at most 2 × level entries |
| `Tallies<K>.new(scale)` | `add(key, amount, at)` | exact | every increment, and a total for each key |
| `Sketch.new(scale, precision = 100)` | `add(score, at)` | low by less than 1 part in `precision` | at most 64 × `precision` counters |
| `KeyedSketch<K>.new(scale, capacity = 10_000)` | `add(key, amount, at)` | exact while all keys fit, and then perhaps low | at most `capacity` keys, or 2 × level if that's more |

Scores and amounts are Ints, and `at` is a Moment. For fractions, count in a smaller unit: with hundredths of a mile, use `Scale.linear(100, 100)`.

`Tallies` takes memory for each increment, with a copy of its key, since its true date depends on them all. A merge takes time and memory for each one that it brings in. If you can't afford that, use a `KeyedSketch`.

When a `KeyedSketch` has too many keys, it keeps the half with the highest totals and forgets the rest. There's no bound on how low its level may be. It does well when some keys are much busier than the rest, and badly when each key is forgotten before its next increment. Its `total(key)` is what a key has been given since it was last forgotten, and its level and goal go by that. Give it a capacity many times the level that you expect.

| Every tracker has | What it does |
|-|-|
| `level()` | Returns the level. |
| `next()` | Returns a `Goal`: for `level`, `missing` more items have to reach `threshold`. It's none at the top of the scale. A sketch's goal is what it needs to show that level, so a key that a `KeyedSketch` forgot has to reach `threshold` again. |
| `reached_at()` | Returns when the level was reached, or none at level 0. `Scores` and `Tallies` give the true time, however the input was ordered, split or merged, so it moves earlier if older input arrives that reaches the level sooner. A sketch's date is never early, but may be late. |
| `merge(other)` | Adds all that another tracker of the same type has seen. The totals of a key that both have are added up. |

**A sketch's date can be very late after a merge, or after input that's out of order.** A sketch dates a new level by the latest time that it has seen, even that of a score which counts toward nothing. So one mistyped year dates every later level.

`Tallies` also has `total(key)`, the Map `totals`, and `cheapest_plan()`. A `Plan` has the `top_ups` for keys that exist, how many `new_keys` are needed too, and the `cost` of it all.

An `add` takes constant or logarithmic time, amortized. `Scores.reached_at` takes time in proportion to the level, and `cheapest_plan` to the number of keys. `Tallies.reached_at` answers at once as long as the increments have come in order of time (ties are fine), with no merge. Otherwise each call sorts a copy of them all, so ask once, after a batch. `Sketch.merge` goes through the counters of both sides, however small the other one is.

A call that's refused changes nothing. `merge` fails with `DifferentScales` or `DifferentPrecisions`, a keyed `add` with `NegativeIncrement`, and either with `Overflow` if a total or a count would outgrow an Int.

## Scales
Level n takes n items that each reached the threshold of level n.

| Scale | Thresholds |
|-|-|
| `Scale.standard()`, the default | 1, 2, 3, … |
| `Scale.linear(50, 10)` | 50, 60, 70, … |
| `Scale.squares()` | 1, 4, 9, … |
| `Scale.listed([5, 10, 10, 42])` | Those four, so level 4 is the top |
| `Scale.tabulated(1000, n => n * n * n)` | Your formula's, up to level 1000 |

The last two fail with `FallingScale` if a threshold is below the one before it. `threshold(level)` reads a scale, and is none at level 0 or past the top. `rank(score)` gives the highest level that a score counts toward, or 0.

## What's proved
Levels:
- The level of `Scores` and `Tallies` is the one that a full sort of all the scores or totals gives, also after merges.
- `Tallies` adds each increment to its own key's total, and to no other.
- No tracker's level falls. After a merge it's at least as high as each side's.
- `Scores` never discards a score that counts toward a higher level.
- Neither sketch ever overstates the level, and `Sketch` is low by less than 1 part in `precision`, also after merges.
- A `KeyedSketch` is exact while it has seen no more keys than its capacity. After a merge, that's the capacity of the one that's merged into, and both have to have been exact.
- A `KeyedSketch` keeps a key's total whole or forgets all of it, and never forgets one that counts toward the next level. A total is only lost if at least half the capacity (rounded down) is kept, and none of it is lower.

Dates:
- `Scores` gives the first moment by which its scores reach its level, in whatever order they came, also after merges.
- `Tallies` gives the first moment by which its increments reach its level, counting each one at or before that moment, in whatever order they came, also after merges. A key counts from its earliest increment, even one of 0.
- The sketches never give a date by which the real scores or totals hadn't reached the level. It's always a time that they were given: the latest that they had seen when the level rose. After a merge, a level that one side had keeps that side's date, or the earlier one if both had it.

The next level:
- The goal of `Scores` and `Tallies` says exactly how many items are missing. Any tracker's goal is none only if no score could count toward the next level.
- Each score that meets a `Sketch`'s goal leaves one fewer missing, and the last one raises the level. So does each key whose `total` in a `KeyedSketch` reaches the threshold, whatever else is added meanwhile.
- A sketch's goal is always enough for the real level. But a `KeyedSketch` may not show a level that takes increments which it forgot.
- Making a plan's increments raises the level by one, they add up to its `cost`, and no increments with a smaller sum would do.

The rest:
- Between calls, `Scores` keeps at most 2 × level entries, `Sketch` 64 × `precision` counters, and `KeyedSketch` `capacity` keys, or 2 × level if that's more.
- Each scale has the thresholds in the table above, and a list or a formula is refused just when it falls.
- A refused call changes nothing, and the exact trackers refuse only for the reasons above.

The proofs cover calls that return, and keys of Int and Text. They don't rule out a panic or an endless loop, and say nothing of time or of bytes of memory.

## What's checked at run time
A precision, a capacity and a linear scale's numbers have to be at least 1. Some indexes, sums and internal conditions are checked too. Any of these panics if it fails.

## What's only tested
- That `Tallies` dates input in order without a sort, and that a `KeyedSketch`'s memory doesn't grow with its stream.
- The order of a plan's top-ups, and that the oldest of the keys that tie is picked.
- That a `KeyedSketch` treats keys that tie alike (each is about as likely to stay), that it frees the memory of those it forgets, and that small increments to one key at a time get to its goal.
- Which scales count as the same, which failure a refused call gives and what it says, and the defaults.

Most are compared with a slow model that keeps and sorts everything, on short streams with many ties and on wide ones with hundreds of keys and amounts of every size. test/large.stet runs streams of two million scores through each tracker, checks the answers, and prints the times. test/long_history.stet dates two million increments in order, backwards, shuffled and merged, and allows 10 seconds for each.
