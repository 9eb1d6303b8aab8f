# Notes

## Rules that must always hold
1. My exact level is the one that I'd get by sorting all my scores, also after merges.
2. My level never falls as I add scores or merge.
3. A finished score is only thrown away if it can't count toward any higher level.
4. An approximate level is never higher than my real one. While a `KeyedSketch` says that it has forgotten nothing, its level, totals and goals are the exact tally's.
5. Doing what a goal or a plan asks gets me to its level, be that the next one or one that I named. No goal asks for more scores than that level, or for a higher threshold than the top level's.
   - With an exact tracker, nothing less would do without adding to a closed key. A sketch never tells me that I'm nearer than I really am.
   - Adding the scores that a `Sketch` asks for makes it show that level, however high. A score that meets the top level's threshold counts toward that level, also after merges.
   - A `KeyedSketch` goes by what it has kept, which `total` gives. Meeting its goal by those totals raises the level that it shows. Meeting it by the real totals raises the real level to the goal's, if it wasn't there already.
6. No tracker tells me that I reached a level before I really had. An exact one tells me just when I did, however my input was ordered, split or merged.
7. A call that's refused changes nothing, not even a later date. Nor does asking for a goal.
8. A sketch stays within its limit on memory, however long my stream is.
9. A closed key never has an increment later than its closing, however I order my adds, closings and merges. Closing a key changes no level, total, goal or date.

## Other rules
- A finished score may be negative, and so may a listed threshold.
- A key exists from the time of its earliest increment, even one of 0. A key that has never been added counts toward nothing, even if a threshold is 0 or less.
- A key can be closed without having been added, and that doesn't make it exist. A plan's new keys have been neither added nor closed.
- A merge adds up the totals of a key that both sides have. It doesn't look for duplicates, so whatever both have seen counts twice.
- A merge needs scales of the same kind with the same numbers. `standard()` is `linear(1, 1)`, and a tabulated scale is a listed one.
- Keyed sketches of different capacities can be merged, and the result has the capacity of the one that's merged into.
- Keys that tie for a `KeyedSketch`'s last places draw lots. The seed is fixed, so the same calls always give the same answers.
- A `KeyedSketch` only refuses an overflow of the totals that it has kept.
- The plan for a level that I already have is empty, and costs 0.
- Past its next level, a `Sketch` asks for the lowest score that it wouldn't round below the level that I named. If the scale ends before there's such a score, it asks for the top level's threshold.
- An endless scale's top level is the last one whose threshold fits an Int.
