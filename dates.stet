// Dates a level for the trackers that keep no history. A level is dated by the latest time that had
// been seen when it was reached. That's exact if the input is in order, and is never too early.

pub type Dates {
  level: Int = 0,
  // This is none at level 0.
  pub readonly reached_at: Moment? = none,
  latest: Moment? = none,
}

pub fn Dates.new() -> Dates { Dates {} }

// Notes the level that a tracker has after something that happened at the time `at`.
pub fn Dates.record(edit self, level: Int, at: Moment) {
  @latest = if @latest is some(latest) { max(latest, at) } else { at }
  if level > @level {
    @level = level
    @reached_at = @latest
  }
}

// Notes the level that a tracker has after a merge. If either side had that level by itself, its
// date stands, or the earlier one if both did.
pub fn Dates.merge(edit self, other: Dates, level: Int) {
  if other.latest is some(at) { @record(level, at) }
  if other.level == level and other.reached_at is some(theirs) and @reached_at is some(ours) {
    @reached_at = min(ours, theirs)
  }
}
