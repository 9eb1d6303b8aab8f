// A keyed sketch dates a new level by the latest time that it has seen, just as a Sketch does.

import eddington { KeyedSketch }
import ./helpers { Steps, citation_report, keyed_sketch_of, year }
import ./model { Diary, Rule, day }

test "a keyed sketch dates the same report late" {
  sketch = keyed_sketch_of(citation_report())
  expect sketch.level() == 2 and sketch.reached_at() == year(2026)
}

// So few steps only crowd a sketch that has very little room.
type SmallCapacity = Int where 1 <= it <= 4

test "a keyed sketch is dated by the rule" (rule: Rule, capacity: SmallCapacity, steps: Steps) {
  var sketches = List.filled(3, KeyedSketch<Int>.new(rule.scale(), capacity))
  var diaries = List.filled(3, Diary {})
  for step in steps {
    match step {
      :add(to, key, amount, number) => {
        sketches[to].add(key, amount, day(number))
        diaries[to].add(day(number), sketches[to].level())
      }
      :merge(to, from) => {
        sketches[to].merge(sketches[from])
        diaries[to].merge(diaries[from], sketches[to].level())
      }
    }

    expect sketches.map(sketch => sketch.reached_at()) == diaries.map(diary => diary.date)
  }
}
