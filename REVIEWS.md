# Reviews

## 2027-01-09, at dc16894
No bug found.

### What I tried
All of it was done from a separate project that imports the package.
- All four trackers against a new model that sorts everything, on 5,000 random listed scales each, with ties, negative thresholds and no levels at all. Each run had 150 adds, closings and merges (also of a tracker with itself), with times out of order. Levels, dates, goals, refusals and the order of plans all agreed, and the sketches kept their bounds.
- Meeting those `Sketch` goals. Each was just enough, and still enough with merges in between.
- The largest and smallest Ints and Moments, precisions of 1 and the largest Int, and 70 merges of a sketch with itself, up to `Overflow`. Nothing panicked.
- Keys that are empty text, tuples, records, bytes, Moments, optionals and Bools. Trackers that were filled in separate tasks and then merged. The README's three examples.
- Two million scores in eight patterns, such as rising, falling, all tied and multiples of 2^32. The slowest tracker took 1.4 s, with its date and a plan. 800,000 small merges took under 0.3 s.

### For the owner to decide
README.md or NOTES.md allows each of these, so none is a bug. Each could still hurt a user, and the worst is first.

1. **Idle keys can hold a `KeyedSketch` far below the real level.** With the defaults, give 10,000 keys 2 each. Then give 6,000 other keys 1 each in turn, 100 times over. `Tallies` shows level 100, and the sketch shows 2. Its capacity is 100 times the real level, as README.md advises, and no call says that it has forgotten anything. Should it say when it's no longer exact?
2. **Near the top of a list, a `Sketch`'s goal can be many times too large.** On `Scale.tabulated(10_000, n => n)`, add 10,000 scores of 20,000. `Scores` shows level 10,000. The sketch shows 9,984, and `goal_for(10_000)` lacks 159,864 scores. Small scales have it too: with a top of 365, an empty sketch asks for 729 scores for level 365. Should a sketch leave a scale's top level unrounded?
3. **A `Sketch`'s next goal can be far from the real one.** After 1,000 scores of 1,001, with the defaults, one more gives level 1,001. The sketch says that 1,001 are missing. So the precision bounds the level, and not `missing`. The raised threshold in NOTES.md's first open question has the same cause. Its second only arises on scales with billions of levels.
4. **One mistyped year dates a sketch's later levels.** Give a `Sketch` a score of 0 dated 2161, and then 5 on 2 January 1970 and 5 on the next day. It says that level 2 was reached in 2161.
5. **A mistyped closing can't be undone.** A key that's closed in 1915 refuses every increment after that, and closing it again doesn't help. One that's closed in 2161 is left out of today's plans. And after an increment of 0 dated 2161, a key can't be closed at any earlier time.

One cost isn't in README.md: a merge compares two listed scales in full, unless one is a copy of the other. With a million levels, 10,000 small merges took 5.7 s, against 2 ms with a shared scale.

## 2027-01-09, at 1a6733d
One bug found. It stops an importer's release, and gives no wrong answer.

### Bug: a program that merges `Tallies<time.Date>` can't be released
Start a project with `stet new DIR tool`, remove its sample, add the package as README.md says, and make this its src/main.stet:

```stet
import local/eddington { Tallies }
import time

fn main() {
  day = time.Date.parse("2026-06-01") else return
  var watch = Tallies<time.Date>.new(), phone = Tallies<time.Date>.new()
  watch.add(day, 12, Clock.now())
  phone.add(day, 5, Clock.now())
  watch.merge(phone)
  Console.print("level {watch.level()}")
}
```

**The right answer:** `stet release` builds it, as it does with Int or Text keys. SPEC.md asks for a package that other programs import, with merging, and a date is the obvious key for a cyclist's days. README.md says that the proofs cover keys of Int and Text, but not that another key can stop a release. The program has no claim of its own.

**What it did:** `stet run` and `stet build` work, and it prints `level 1`. But `stet release` builds nothing, also with `--thorough --fresh` or `--no-tests`, and `stet prove --thorough` fails too:

```
deps/local.eddington/tallies.stet:51: not proved: `Tallies.merge` couldn't be proved to preserve it. The search reached its limit where the function ends at line 197.
  It couldn't prove `is_on_time(@history, @closed)`.
  This is for `Tallies.merge<Date>`.
The release wasn't built.
```

Date keys release if no `Tallies` is merged. Every other key type that I tried releases with the merge, even `(Text, time.Date)`. Until it's fixed, a user can key by `day.day_number()`.

### What I tried
I looked where the review above didn't, again from separate projects that import the package.
- Releasing an importer, with some 30 types of key, such as dates, UUIDs, Decimals, variants, trees, arrays and records with a `where`.
- Other targets. 200 random runs of all four trackers, with huge scores, extreme Moments, merges and overflows, gave the same output from `stet run`, a native build, JavaScript and Wasm.
- A million keys that might hash badly, such as `(i, i)`, grids and long texts that differ only in the middle. Two million scores and times in six patterns that are hard to sort or select from. The slowest took 1.6 s.
- Memory. `Scores` and both sketches together peaked at 14 MB, after one million adds each and after 50 million.
- Meeting 20,000 far goals of crowded `KeyedSketch`es, one key at a time and 1 at a time. Each showed its level. A skewed stream that was split in 10 or 100 and merged showed 358 and 359, where the real level was 359.
- Writing to a tracker's public fields, which is refused. Passing a tally its own keys, and changing one after copying it, which both work.

### For the owner to decide
These follow the five above. None is a bug, and the worst is first.

6. **A tracker can't be saved or sent.** `json.encode` refuses all four, and there's no call that exports one. So a program that restarts has to keep its whole stream and add it again, which undoes the point of a sketch, and only trackers in one process can be merged. SPEC.md doesn't ask for it, and README.md doesn't mention it.
7. **One merge makes `Tallies.reached_at` slow for good, even a merge of an empty tally.** Asking for the date after each of 50,000 increments in order took 1 ms. With an empty tally merged in first, it took 14 s. README.md warns of this.
8. **Meeting a `KeyedSketch`'s far goal in turns may not show its level.** With a capacity of 100, level 150 lacks 150 keys of 150. Give 150 keys 1 each in turn, 150 times over. The real level is 150, but the sketch shows 50 and says that 122 are missing. NOTES.md allows this.
9. **A function that adds to tallies with two types of key doesn't compile** unless it catches one `TooLate`, even if it never closes a key. README.md says so, but the error names only `local/eddington.…<Int>` and `local/eddington.…<Text>`, and not `TooLate`.
