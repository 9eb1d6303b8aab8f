# Notes

## Open questions
- **Should rule 5 hold for the level that a `KeyedSketch` shows, once it has forgotten a key?** By the key's real total it doesn't. With capacity 2, after a+9, b+1 and c+1, the goal is one more key at 2. After b+1 the real level is 2, but the sketch has forgotten b's first 1, and shows 1. Showing 2 would take remembering every key, which is what `Tallies` does. So the goal goes by `KeyedSketch.total`, which says what the sketch has counted. Meeting it by those totals raises the level that's shown, and meeting it by the real totals raises the real level.
- **Which stream is the approximate form for?** The spec doesn't say, so there's one for each: `Sketch` for finished scores, and `KeyedSketch` for increments.
- **Does "any rising scale" include an endless formula of the user's own?** We took it not to, since such a formula can't be checked to rise, or compared before a merge. Straight lines and squares are endless, and any other scale is a list, as long as the user likes.

## Rules that must always hold
1. My exact level is the one that I'd get by sorting all my scores, also after merges.
2. My level never falls as I add scores or merge.
3. A finished score is only thrown away if it can't count toward any higher level.
4. An approximate level is never higher than my real one.
5. Doing what the next level asks for gets me there, and with an exact form nothing less would.
6. I'm never told that I reached a level before I really had, by any tracker.
7. A call that's refused changes nothing, and has no effect on any later date.
8. An exact tracker tells me when I really reached my level, however my input was ordered, split or merged.
9. A sketch stays within its limit on memory, however long my stream is.

## Other rules
- A score that equals a threshold meets it.
- A finished score may be negative, and so may a listed threshold. A linear scale's first threshold and step are at least 1, and anything less is the caller's bug, which panics. The same goes for a precision or a capacity.
- An endless scale stops at the last threshold that fits an Int.
- A key exists from the time of its earliest increment, even one of 0. A key that has never been added counts toward nothing, even if a threshold is 0 or less.
- Merging doesn't look for duplicates, so whatever both sides have seen counts twice.
- A merge needs scales of the same kind with the same numbers. `standard()` is `linear(1, 1)`, and a tabulated scale is a listed one.
- Keyed sketches of different capacities can be merged, and the result has the capacity of the one that's merged into.
- A `KeyedSketch` can forget a key that's partway to the goal's threshold, so many small increments spread over many keys may never get there. It never forgets one that has reached it.
- Keys that tie for a `KeyedSketch`'s last places draw lots. The seed is fixed, so the same calls always give the same answers.
- A `KeyedSketch` only refuses an overflow of the totals that it has kept.
- A plan lists its smallest top-ups first. Of keys that tie, it picks the one that was added first.
