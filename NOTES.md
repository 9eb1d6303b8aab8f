# Notes

## Open questions
None.

## Rules that must always hold
1. My exact level is the one that I'd get by sorting all my scores, also after merges.
2. My level never falls as I add scores or merge.
3. A finished score is only thrown away if it can't count toward any higher level.
4. An approximate level is never higher than my real one.
5. Doing what a goal or a plan asks gets me to its level, be that the next one or one that I named. With an exact form, nothing less would without adding to a closed key. Adding the scores that a `Sketch` asks for makes it show that level, however high. A `KeyedSketch` goes by what it has kept, which `total` gives. Meeting its goal by those totals raises the level that it shows. Meeting it by the real totals raises the real level to the goal's, if it wasn't there already.
6. I'm never told that I reached a level before I really had, by any tracker.
7. A call that's refused changes nothing, and has no effect on any later date.
8. An exact tracker tells me when I really reached my level, however my input was ordered, split or merged.
9. A sketch stays within its limit on memory, however long my stream is.
10. A closed key never has an increment later than its closing, however I order my adds, closings and merges.
11. Closing a key changes no level, total, goal or date.
12. A sketch's goal never tells me that I'm nearer to a level than I really am.
13. Asking for a goal changes nothing.
14. While a `KeyedSketch` says that it has forgotten nothing, its level, totals and goals are the exact tally's.
15. A score that meets the top level's threshold counts toward that level in a `Sketch`, also after merges. No goal asks for more scores than the level that I named, or for a higher threshold than the top level's.

## Other rules
- There's one approximate form for each kind of stream: `Sketch` for finished scores, and `KeyedSketch` for increments. The owner has settled this, and rule 5.
- A user's own formula has a top level. Only straight lines and squares are endless. The owner has settled this too.
- A score that equals a threshold meets it.
- A finished score may be negative, and so may a listed threshold. A linear scale's first threshold and step are at least 1, and anything less is the caller's bug, which panics. The same goes for a precision or a capacity.
- A key exists from the time of its earliest increment, even one of 0. A key that has never been added counts toward nothing, even if a threshold is 0 or less.
- Merging doesn't look for duplicates, so whatever both sides have seen counts twice.
- A merge needs scales of the same kind with the same numbers. `standard()` is `linear(1, 1)`, and a tabulated scale is a listed one.
- Keyed sketches of different capacities can be merged, and the result has the capacity of the one that's merged into.
- A `KeyedSketch` can forget a key that's partway to the goal's threshold, so many small increments spread over many keys may never get there. It never forgets one that has reached it.
- Keys that tie for a `KeyedSketch`'s last places draw lots. The seed is fixed, so the same calls always give the same answers.
- A `KeyedSketch` only refuses an overflow of the totals that it has kept.
- A plan lists its smallest top-ups first. Of keys that tie, it picks the one that was added first. A key that exists is chosen before a new one that costs the same.
- A level that I already have lacks nothing, and its plan is empty. For a sketch, that's a level that it shows, or a lower one. One below 1 or past the top of the scale has no goal and no plan.
- No plan tops up a closed key, whatever its closing time. A plan's new keys have been neither added nor closed.
- A key is closed at the earliest of its closings, on either side of a merge. Closing a key doesn't make it exist.
- An add, a closing or a merge that would break rule 10 is refused as too late, even for an increment of 0. That failure comes after a negative increment or different scales, and before an overflow.
