// An exact tally only sorts to find its date from a merge or an increment out of order, until the
// level is raised by an increment that's no earlier than any other.

import eddington { Overflow, Tallies }
import random
import ./helpers { entries_of, is_dated_without_a_sort, tallies_of }
import ./model { Few, Increment, Rule, day, totals_of }

// The model of a tally: its increments, and whether its date may take a sort.
data History { increments: List<Increment> = [], may_sort: Bool = false }

fn History.level(self, rule: Rule) -> Int { rule.level(totals_of(@increments).values()) }

fn History.add(edit self, rule: Rule, next: Increment) {
  is_latest = @increments.all(increment => increment.day <= next.day)
  level_before = @level(rule)
  @increments.push(next)
  if not is_latest { @may_sort = true } else if @level(rule) > level_before { @may_sort = false }
}

fn History.merge(edit self, more: [Increment]) {
  @increments.extend(more)
  if not more.is_empty() { @may_sort = true }
}

// Most increments are from today, and the rest from a day or two before or after it.
fn draw_increment(edit rng: random.Rng, today: Int) -> Increment {
  number = if rng.below(8) == 0 { today + rng.between(-2, 2) } else { today }
  Increment { key: Few(rng.below(8)), amount: Few(rng.below(4)), day: u8(number) }
}

test "a date is always true, and only takes a sort when it may" (rule: Rule, seed: u16) {
  set_time_limit(120s)
  var rng = random.new(seed), tallies = Tallies<Int>.new(rule.scale()), history = History {}
  for step in 0..40 {
    today = 2 + step / 2
    if rng.below(6) == 0 {
      // The other side may have no increments, and it may have a closing.
      more = List.filled_by(rng.below(3), _ => draw_increment(edit rng, today))
      var other = tallies_of(entries_of(more), rule.scale())
      if rng.below(2) == 0 { other.close(rng.below(8), day(900)) }
      tallies.merge(other)
      history.merge(more)
    } else {
      next = draw_increment(edit rng, today)
      tallies.add(next.key, next.amount, day(next.day))
      history.add(rule, next)
    }

    // A refused increment's time counts for nothing, be it early or late.
    if tallies.total(0) > 0 {
      expect tallies.add(0, Int.max_value(), day(800 * rng.below(2))) fails Overflow {}
    }

    expect tallies.reached_at() == rule.totals_reached_at(history.increments, history.level(rule))
    expect history.may_sort or is_dated_without_a_sort(tallies)
  }
}
