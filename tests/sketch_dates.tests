// A sketch keeps no history, so it dates a new level by the latest time that it has seen.

import eddington { Sketch }
import ./helpers { Precision, Steps }
import ./model { Diary, Rule, day }

test "a sketch is dated by the rule" (rule: Rule, precision: Precision, steps: Steps) {
  var sketches = List.filled(3, Sketch.new(rule.scale(), precision))
  var diaries = List.filled(3, Diary {})
  for step in steps {
    match step {
      :add(to, tens, units, number) => {
        sketches[to].add(10 * tens + units, day(number))
        diaries[to].add(day(number), sketches[to].level())
      }
      :merge(to, from) => {
        sketches[to].merge(sketches[from])
        diaries[to].merge(diaries[from], sketches[to].level())
      }
    }

    expect sketches.map(sketch => sketch.reached_at()) == diaries.map(diary => diary.date)
  }
}

test "a level that only a merge reaches is dated by the latest time on either side" {
  (ours, theirs) = each((3, 8), (8, 3), (8, 8))
  var sketch = Sketch.new(), other = Sketch.new()
  sketch.add(5, day(ours))
  other.add(5, day(theirs))
  sketch.merge(other)
  expect sketch.level() == 2 and sketch.reached_at() == day(8)
}

test "one time that's far in the future dates every later level" {
  var sketch = Sketch.new()
  sketch.add(5, day(1))
  sketch.add(0, day(1_000_000))
  expect sketch.reached_at() == day(1)
  sketch.add(5, day(2))
  expect sketch.reached_at() == day(1_000_000)
}
