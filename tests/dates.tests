// The dates of trackers that add and merge in any order. An exact tally has the true date, and the
// sketches, which keep no history, have the one that README.md gives.

import eddington { KeyedSketch, Sketch, Tallies }
import ./helpers { Precision }
import ./model { Few, Increment, Rule, day, totals_of }

// A sketch's level and date, with every time that it has seen.
data Diary { level: Int = 0, date: Moment? = none, times: List<Moment> = [] }

fn Diary.add(edit self, at: Moment, level: Int) {
  @times.push(at)
  if level > @level { @date = @times.max() }
  @level = level
}

fn Diary.merge(edit self, other: Diary, level: Int) {
  @times.extend(other.times)
  sides = [(@level, @date), (other.level, other.date)].filter(side => side.0 == level)
  @date = if sides.is_empty() { @times.max() } else { sides.filter_map(side => side.1).min() }
  @level = level
}

// Three trackers take scores and merge with each other, or with themselves, in any order.
type Which = Int where 0 <= it <= 2
type Step = add(Which, Few, Few, i8) | merge(Which, Which)
type Steps = List<Step> where it.size <= 16

// So few steps only crowd a sketch that has very little room.
type SmallCapacity = Int where 1 <= it <= 4

test "a sketch is dated by the rule" (rule: Rule, precision: Precision, steps: Steps) {
  var sketches = List.filled(3, Sketch.new(rule.scale(), precision))
  var diaries = List.filled(3, Diary {})
  for step in steps {
    match step {
      :add(to, tens, units, number) => {
        sketches[to].add(10 * tens + units, day(number))
        diaries[to].add(day(number), sketches[to].level())
      }
      :merge(to, from) => {
        sketches[to].merge(sketches[from])
        diaries[to].merge(diaries[from], sketches[to].level())
      }
    }

    expect sketches.map(sketch => sketch.reached_at()) == diaries.map(diary => diary.date)
  }
}

test "tallies have the true date of all that they were given" (rule: Rule, steps: Steps) {
  // The model's days are never negative, so they start this much before the trackers' do.
  offset = 128
  var all = List.filled(3, Tallies<Int>.new(rule.scale()))
  var streams = List.filled(3, List<Increment>())
  for step in steps {
    match step {
      :add(to, key, amount, number) => {
        all[to].add(key, amount, day(number))
        streams[to].push(Increment { key, amount, day: u8(Int(number) + offset) })
      }
      :merge(to, from) => {
        all[to].merge(all[from])
        streams[to].append(streams[from])
      }
    }

    for which, stream in streams {
      date = rule.totals_reached_at(stream, rule.level(totals_of(stream).values()))
      expect all[which].reached_at() == date.map(at => at - 24h * offset)
    }
  }
}

test "a keyed sketch is dated by the rule" (rule: Rule, capacity: SmallCapacity, steps: Steps) {
  var sketches = List.filled(3, KeyedSketch<Int>.new(rule.scale(), capacity))
  var diaries = List.filled(3, Diary {})
  for step in steps {
    match step {
      :add(to, key, amount, number) => {
        sketches[to].add(key, amount, day(number))
        diaries[to].add(day(number), sketches[to].level())
      }
      :merge(to, from) => {
        sketches[to].merge(sketches[from])
        diaries[to].merge(diaries[from], sketches[to].level())
      }
    }

    expect sketches.map(sketch => sketch.reached_at()) == diaries.map(diary => diary.date)
  }
}

test "a level that only a merge reaches is dated by the latest time on either side" {
  (ours, theirs) = each((3, 8), (8, 3), (8, 8))
  var sketch = Sketch.new(), other = Sketch.new()
  sketch.add(5, day(ours))
  other.add(5, day(theirs))
  sketch.merge(other)
  expect sketch.level() == 2 and sketch.reached_at() == day(8)
}

test "one time that's far in the future dates every later level" {
  var sketch = Sketch.new()
  sketch.add(5, day(1))
  sketch.add(0, day(1_000_000))
  expect sketch.reached_at() == day(1)
  sketch.add(5, day(2))
  expect sketch.reached_at() == day(1_000_000)
}
