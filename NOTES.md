# Notes

## Open questions
- **Which stream is the approximate form for?** The spec doesn't say, so there's one for each: `Sketch` for finished scores, and `KeyedSketch` for increments.
- **When was a level reached, if the input is merged or out of order?** For finished scores it's the true date, whatever the order. The other forms keep no history, so they give a time by which the level had certainly been reached.
- **Does "any rising scale" include an endless formula of the user's own?** We took it not to, since such a formula can't be checked to rise, or compared before a merge. Straight lines and squares are endless, and any other scale is a list, as long as the user likes.

## Rules that must always hold
1. My exact level is the one that I'd get by sorting all my scores, also after merges.
2. My level never falls as I add scores or merge.
3. A finished score is only thrown away if it can't count toward any higher level.
4. An approximate level is never higher than my real one.
5. Doing what the next level asks for gets me there, and with an exact form nothing less would.
6. I'm never told that I reached a level before I really had.
7. A call that's refused changes nothing.
