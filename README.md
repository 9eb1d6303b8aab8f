# eddington
This Stet package tracks the largest number n for which n items each reached at least n, such as a cyclist's Eddington number or a scholar's h-index. It tells you that level, when you reached it and what any other level takes. You can choose the scale of thresholds, and merge trackers.

## Pick a tracker
Use `Scores` if each score is final when you add it, like the miles of a day's ride. Use `Tallies` if scores grow by increments, like the citations of each paper. Both are exact, and each has an approximate form that takes less memory and never overstates the level.

| Tracker | Takes | Its level is | It keeps |
|-|-|-|-|
| `Scores.new(scale)` | `add(score, at)` | exact | at most 2 × level entries |
| `Tallies<K>.new(scale)` | `add(key, amount, at)` | exact | every increment and closing |
| `Sketch.new(scale, precision = 100)` | `add(score, at)` | low by less than 1 part in `precision` | at most 64 × `precision` counters |
| `KeyedSketch<K>.new(scale, capacity = 10_000)` | `add(key, amount, at)` | exact until `has_forgotten()` | at most `capacity` keys, or 2 × level if that's more |

## Track a level
Add the package to your project with `stet add PATH_TO_THIS_FOLDER local/eddington`. Then this program runs as shown, and demo/main.stet is a longer one.

```stet
import local/eddington { Scale, Scores, Tallies }

fn main() {
  now = Clock.now()

  // Finished scores: the miles of each day's ride.
  var rides = Scores.new()
  for miles in [3, 0, 6, 1, 5] { rides.add(miles, now) }
  Console.print("level {rides.level()}")  // level 3
  if rides.next() is some(goal) {
    Console.print("{goal.missing} more rides of {goal.threshold} miles")  // 2 more rides of 4 miles
  }

  // Increments: the citations of each paper. Here level n takes n papers with 10n citations.
  var papers = Tallies<Text>.new(Scale.linear(10, 10))
  papers.add("Moths", 41, now)
  papers.add("Owls", 12, now)
  papers.add("Owls", 5, now)
  plan = papers.cheapest_plan() else return
  for top_up in plan.top_ups { Console.print("{top_up.key} needs {top_up.amount}") }  // Owls needs 3
}
```

Scores and amounts are Ints, and `at` is a Moment. For fractions, count in a smaller unit: with hundredths of a mile, use `Scale.linear(100, 100)`.

| Every tracker has | What it does |
|-|-|
| `level()` | Returns the level. |
| `reached_at()` | Returns when the level was reached, or none at level 0. The date moves earlier in an exact tracker if older input arrives that reaches the level sooner. |
| `next()` | Returns a `Goal`: for `level`, `missing` more items have to reach `threshold`. It's none at the top of the scale. |
| `goal_for(level)` | Returns the `Goal` of any level, or none below level 1 or past the top. A level that the tracker already shows has 0 missing. |
| `merge(other)` | Adds all that another tracker of the same type has seen. |

Both keyed trackers also have `total(key)`, and `Tallies` has the Map `totals`.

## Choose a scale
Level n takes n items that each have at least the threshold of level n.

| Scale | Thresholds |
|-|-|
| `Scale.standard()`, the default | 1, 2, 3, … |
| `Scale.linear(50, 10)` | 50, 60, 70, … |
| `Scale.squares()` | 1, 4, 9, … |
| `Scale.listed([5, 10, 10, 42])` | Those four, so level 4 is the top |
| `Scale.tabulated(1000, n => n * n * n)` | Your formula's, up to level 1000 |

A scale's `threshold(level)` is none below level 1 or past the top. Its `rank(score)` is the highest level that a score counts toward, or 0.

## Plan a level, and close keys
Only `Tallies` has these. `cheapest_plan()` plans the next level, and `cheapest_plan_for(level)` plans any. A `Plan` has the `top_ups` for keys that exist, how many `new_keys` are needed too, and the `cost` of it all.

When a key can't grow any more, like a day that's over, call `close(key, at)`. The key still counts, but no plan tops it up, whatever its closing time. It takes a late upload, but no increment that's dated after its closing, even one of 0. **A closing is for good, and can only be moved earlier.** `closed_at(key)` returns it.

## When a call is refused
A refused call changes nothing. If several of these failures apply, you get the first.

| Failure | Why |
|-|-|
| `FallingScale` | A listed or tabulated threshold is below the one before it. |
| `NegativeIncrement` | A keyed `add` has an amount below 0. |
| `DifferentScales`, `DifferentPrecisions` | The two sides of a merge don't match. |
| `TooLate` | An `add`, a `close` or a `merge` would leave a key with an increment later than its closing. After a merge is refused, `late_key(other)` finds one such key. |
| `Overflow` | A total or a count would outgrow an Int. |

A precision, a capacity or a linear scale's number that's below 1 is the caller's bug, and panics.

## Limits and costs
**A tracker can't be saved or sent,** so only trackers in one process can be merged.

### Sketches
**A sketch's date can be very late after a merge, or after input that's out of order.** It dates a new level by the latest time that it has seen, even that of a score which counts toward nothing. So one mistyped year dates every later level.

**A sketch's goal may ask for more than an exact tracker's,** since it goes by what was kept. A `Sketch` rounds scores down, so `missing` can be far above the real number. Past its next level, it may also ask for a higher threshold than the scale's: by default, level 1,001 takes scores of 1,008. Up to level 2 × `precision`, nothing is rounded.

**There's no bound on how low a `KeyedSketch`'s level may be.** When it has too many keys, it keeps the half with the highest totals and forgets the rest. A forgotten key's `total` starts again from 0, so it has to reach a goal's threshold again. That does well when some keys are much busier than the rest, and badly when each key is forgotten before its next increment. `has_forgotten()` says at once whether it has ever forgotten a key, even one with a total of 0, or merged in a sketch that has.

**Idle keys can fill half the capacity for good.** Give a `KeyedSketch` room for at least twice as many keys as grow at the same time, and many times the level that you expect. With the default capacity, 10,000 idle keys of 2 hold it at level 2 while 6,000 others climb to 100 in turns.

### Time and memory
An `add` or a `close` takes constant or logarithmic time, amortized. `goal_for`, the plans and `Scores.reached_at` go through the entries, keys or counters that are kept, however high the level that you name.

**`Tallies` takes memory for each increment,** with a copy of its key. A merge takes time and memory for each increment and closing that it brings in. If you can't afford that, use a `KeyedSketch`.

**`Tallies.reached_at` can be slow, so ask once, after a batch.** It answers at once while increments come in order of time, and ties are fine. After one that's out of order, or a merge that brings in any, each call sorts a copy of them all. That ends when the level is raised by an increment that's no earlier than any other, so a mistyped year in the future keeps it slow.

A merge compares two listed scales in full, unless one is a copy of the other, so make a long scale once and share it. `Sketch.merge` goes through the counters of both sides, however small the other one is.

## What's proved
Levels:
- The level of `Scores` and `Tallies` is the one that a full sort gives, also after merges. `Tallies` adds each increment to its own key's total, and to no other.
- No tracker's level falls, and after a merge it's at least as high as each side's.
- `Scores` never discards a score that meets the threshold of a higher level.
- Neither sketch overstates the level, and a `Sketch`'s is low by less than 1 part in `precision`, also after merges. A `Sketch` shows the top level just when you have it.
- A `KeyedSketch` has the real totals, and the level and goals that they give, while `has_forgotten()` is false. That turns true, for good, only when a key is lost here or in a sketch that's merged in. A sketch stays exact while all its keys fit its capacity, unless it merges in one that isn't exact.
- A `KeyedSketch` keeps a total whole or forgets all of it, and never forgets one that has reached the next level's threshold. When it forgets one, it keeps at least half its capacity (rounded down) in totals that are no lower.

Dates:
- `Scores` and `Tallies` give the first moment by which their input reaches the level, however it was ordered, split or merged.
- A sketch never gives a date by which the real scores hadn't reached its level. It gives the latest time that it had seen when the level rose. In a merge, a level that one side had keeps that side's date, or the earlier one if both had it.

Goals and plans:
- Every level from 1 up that some score could count toward has a goal, and in `Tallies` a plan. Naming the next level gives the same answer as `next` or `cheapest_plan`.
- A goal has 0 missing just when the tracker shows that level or a higher one. An exact tracker says exactly how many are missing, and so does a `KeyedSketch` by the totals that it has kept.
- A sketch's goal never has a lower threshold, or fewer missing, than the real scores would give.
- Once you `add` the scores that a `Sketch`'s goal asks for, it shows that level or a higher one. The proof leaves out a merge along the way. In a `KeyedSketch`, each key whose `total` an `add` brings to the threshold leaves one fewer missing.
- A `Sketch` asks for no more than if it counted only the scores that meet a level about 1 part in `precision` higher, or only those that meet the top level. So it never asks for more scores than the level that you named.
- A plan tops up no closed key. Its increments are all accepted, add up to its `cost` and give the level that you named, unless yours was higher. No smaller sum would do without adding to a closed key.

Closed keys and the rest:
- A closed key never has an increment later than its closing, which is the earliest that was accepted on either side of a merge. `close` changes no level, total, goal or date. `late_key` gives a key at fault just when there is one.
- Between calls, `Scores` and the sketches keep no more entries, counters or keys than the first table says.
- Each scale has the thresholds in its table, and a list or a formula is refused just when it falls.
- A refused call changes nothing. The exact trackers refuse a call just for the reasons in the table of failures.

The proofs cover calls that return, and keys of Int, Text and `time.Date`. They don't rule out a panic or an endless loop, and say nothing of time or of bytes of memory. Your own release proves some of them again for your type of key.

Some indexes, sums and internal conditions are checked at run time instead, and panic if they fail. One is that the increments which `Tallies` sorts for a date do reach its level.

## What's only tested
- `Tallies` sorts to find a date only in the cases given above. It dates two million increments, or closes a million keys, within 10 seconds.
- A `Sketch`'s far goal is the least that would do, both in how many scores it asks for and in how high they are.
- A plan lists its smallest top-ups first. Of keys that tie it picks the one that was added first, and it picks a key that exists before a new one.
- A `KeyedSketch` treats keys that tie alike, and its memory doesn't grow with its stream. Small increments to one key at a time get to its goal.
- The defaults, which scales count as the same, which failure a refused call gives and what it says are only tested too.
- A program that imports the package can be released with each of nine types of key. That test is slow, and is run by hand.

Most of the tests compare a tracker with a slow model that keeps and sorts everything. AGENTS.md says where they are and how to run them.
