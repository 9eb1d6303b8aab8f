// A scale gives each level its threshold. Level n takes n items that each reached that threshold.

pub type Positive = Int where it >= 1

type Shape = linear(Positive, Positive) | squares | listed(Frozen<List<Int>>)

pub type Scale { shape: Shape }
  claim if @shape is :listed(thresholds) { thresholds.is_sorted() }

pub Scale is Equal

// The threshold of this level is below that of the level before it.
pub data FallingScale { level: Int }

pub FallingScale is Shown {
  fn text(self) -> Text { "the threshold of level {@level} is below the one before it" }
}

// Two trackers can't be merged, since each has discarded what the other's scale might need.
pub data DifferentScales {}

pub DifferentScales is Shown {
  fn text(self) -> Text { "the trackers have different scales" }
}

// Level n takes n items of at least n.
pub fn Scale.standard() -> Scale {
  claim every level: Positive { result.exact_threshold(level) == level }

  Scale.linear(1, 1)
}

// Level 1 has the threshold `first`, and each later level adds `step` to it.
pub fn Scale.linear(first: Positive, step: Positive) -> Scale {
  claim every level: Positive { result.exact_threshold(level) == first + step * (level - 1) }

  Scale { shape: :linear(first, step) }
}

// Level n takes n items of at least n * n.
pub fn Scale.squares() -> Scale {
  claim every level: Positive { result.exact_threshold(level) == level * level }

  Scale { shape: :squares }
}

// Has one level for each threshold, starting at level 1. Neighbors may be equal. Copies of the
// scale share one list.
pub fn Scale.listed(take thresholds: List<Int>) -> Scale fails FallingScale {
  claim succeeds == (old thresholds).is_sorted()
  claim if succeeds {
    every level: Positive {
      result.exact_threshold(level) == (old thresholds).get(level - 1)
    }
  }

  for at in 1..thresholds.size {
    if thresholds[at] < thresholds[at - 1] { fail FallingScale { level: at + 1 } }
  }

  Scale { shape: :listed(Frozen.of(thresholds)) }
}

// Lists the thresholds that a formula gives for the levels from 1 to `top_level`.
pub fn Scale.tabulated(top_level: Size, threshold_of: fn(Int) -> Int) -> Scale fails FallingScale {
  claim succeeds == every level in 1..top_level { threshold_of(level) <= threshold_of(level + 1) }
  claim if succeeds {
    every level: Positive {
      result.exact_threshold(level)
        == if level <= top_level { some(threshold_of(level)) } else { none }
    }
  }

  Scale.listed(List.filled_by(top_level, at => threshold_of(at + 1)))
}

// Returns none below level 1, past the end of the scale, or if no Int is large enough to reach it.
pub fn Scale.threshold(self, level: Int) -> Int? {
  claim every score: Int {
    (level >= 1 and @meets(score, level)) == (result is some(bar) and score >= bar)
  }

  if level < 1 { return none }
  match @shape {
    :linear(first, step) => first.checked_add(try step.checked_mul(level - 1))
    :squares => level.checked_mul(level)
    :listed(thresholds) => thresholds.get(level - 1)
  }
}

// Returns the highest level whose threshold the score meets, or 0 if there is none. Trackers work
// on ranks, which makes every scale look like the standard one.
pub fn Scale.rank(self, score: Int) -> Int {
  claim result >= 0
  claim every level: Positive { @meets(score, level) == (level <= result) }

  match @shape {
    :linear(first, step) => if score < first { 0 } else { (score - first) / step + 1 }
    :squares => if score < 0 { 0 } else { score.isqrt() }
    :listed(thresholds) => thresholds.partition_point(bar => bar <= score)
  }
}

// The claims of the whole package are written in terms of these definitions.

pub spec fn Scale.exact_threshold(self, level: Int) -> Int? {
  match @shape {
    :linear(first, step) => first + step * (level - 1)
    :squares => level * level
    :listed(thresholds) => thresholds.get(level - 1)
  }
}

// Whether a score counts toward a level.
pub spec fn Scale.meets(self, score: Int, level: Int) -> Bool {
  @exact_threshold(level) is some(bar) and score >= bar
}

// Whether this is the last level that some score could count toward.
pub spec fn Scale.is_top(self, level: Int) -> Bool {
  level >= 1 and @meets(Int.max_value(), level) and not @meets(Int.max_value(), level + 1)
}
