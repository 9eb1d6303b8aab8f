# Reviews

## 2027-01-09, at dc16894
No bug found.

### What I tried
All of it was done from a separate project that imports the package.
- All four trackers against a new model that sorts everything, on 5,000 random listed scales each, with ties, negative thresholds and no levels at all. Each run had 150 adds, closings and merges (also of a tracker with itself), with times out of order. Levels, dates, goals, refusals and the order of plans all agreed, and the sketches kept their bounds.
- Meeting those `Sketch` goals. Each was just enough, and still enough with merges in between.
- The largest and smallest Ints and Moments, precisions of 1 and the largest Int, and 70 merges of a sketch with itself, up to `Overflow`. Nothing panicked.
- Keys that are empty text, tuples, records, bytes, Moments, optionals and Bools. Trackers that were filled in separate tasks and then merged. The README's three examples.
- Two million scores in eight patterns, such as rising, falling, all tied and multiples of 2^32. The slowest tracker took 1.4 s, with its date and a plan. 800,000 small merges took under 0.3 s.

### For the owner to decide
README.md or NOTES.md allows each of these, so none is a bug. Each could still hurt a user, and the worst is first.

1. **Idle keys can hold a `KeyedSketch` far below the real level.** With the defaults, give 10,000 keys 2 each. Then give 6,000 other keys 1 each in turn, 100 times over. `Tallies` shows level 100, and the sketch shows 2. Its capacity is 100 times the real level, as README.md advises, and no call says that it has forgotten anything. Should it say when it's no longer exact?
2. **Near the top of a list, a `Sketch`'s goal can be many times too large.** On `Scale.tabulated(10_000, n => n)`, add 10,000 scores of 20,000. `Scores` shows level 10,000. The sketch shows 9,984, and `goal_for(10_000)` lacks 159,864 scores. Small scales have it too: with a top of 365, an empty sketch asks for 729 scores for level 365. Should a sketch leave a scale's top level unrounded?
3. **A `Sketch`'s next goal can be far from the real one.** After 1,000 scores of 1,001, with the defaults, one more gives level 1,001. The sketch says that 1,001 are missing. So the precision bounds the level, and not `missing`. The raised threshold in NOTES.md's first open question has the same cause. Its second only arises on scales with billions of levels.
4. **One mistyped year dates a sketch's later levels.** Give a `Sketch` a score of 0 dated 2161, and then 5 on 2 January 1970 and 5 on the next day. It says that level 2 was reached in 2161.
5. **A mistyped closing can't be undone.** A key that's closed in 1915 refuses every increment after that, and closing it again doesn't help. One that's closed in 2161 is left out of today's plans. And after an increment of 0 dated 2161, a key can't be closed at any earlier time.

One cost isn't in README.md: a merge compares two listed scales in full, unless one is a copy of the other. With a million levels, 10,000 small merges took 5.7 s, against 2 ms with a shared scale.
