// Dates a level for the sketches, which keep no history. A level is dated by the latest time that
// had been seen when it was reached. That's exact if the input is in order, and is never too early.

pub type Dates {
  pub readonly level: Int = 0,
  pub readonly reached_at: Moment? = none,
  latest: Moment? = none,
  // Every time that was ever recorded. Only proofs have this list.
  pub readonly times: ProofOnly<List<Moment>> = proof_only([]),
}
  claim @level >= 0 and (@reached_at is none) == (@level == 0)
  claim if @reached_at is some(date) { @times.has(date) }
  claim if @latest is none { @times.is_empty() } else { is_latest(@times, @latest) }

pub spec fn is_latest(times: [Moment], date: Moment?) -> Bool {
  date is some(latest) and times.has(latest) and every at in times { at <= latest }
}

// How an `add` dates a level. A new one gets the latest time, and an old one keeps its date.
pub spec fn is_dated_by_add(before: Dates, after: Dates) -> Bool {
  if after.level == before.level {
    after.reached_at == before.reached_at
  } else {
    is_latest(after.times, after.reached_at)
  }
}

// How a merge does. If either side had the level by itself, its date stands, or the earlier one if
// both did.
pub spec fn is_dated_by_merge(ours: Dates, theirs: Dates, after: Dates) -> Bool {
  if ours.level != after.level and theirs.level != after.level {
    is_latest(after.times, after.reached_at)
  } else if ours.level != after.level {
    after.reached_at == theirs.reached_at
  } else if theirs.level == after.level
      and ours.reached_at is some(our_date)
      and theirs.reached_at is some(their_date) {
    after.reached_at == min(our_date, their_date)
  } else {
    after.reached_at == ours.reached_at
  }
}

pub fn Dates.new() -> Dates {
  claim result.level == 0 and result.times.is_empty()

  Dates {}
}

// Notes the level that a tracker has after something that happened at the time `at`.
pub fn Dates.record(edit self, level: Int, at: Moment) {
  claim @level == max(old @level, level) and @times == old @times + [at]
  claim is_dated_by_add(old self, self)

  @latest = if @latest is some(latest) { max(latest, at) } else { at }
  if level > @level {
    @level = level
    @reached_at = @latest
  }

  @times = proof_only(@times + [at])
}

// Notes the level that a tracker has after a merge.
pub fn Dates.merge(edit self, other: Dates, level: Int) {
  claim @level == if other.times.is_empty() { old @level } else { max(old @level, level) }
  claim @times == old @times + other.times
  claim if @level == level and level >= other.level { is_dated_by_merge(old self, other, self) }

  spec times = @times + other.times
  if other.latest is some(at) { @record(level, at) }
  if other.level == level and other.reached_at is some(theirs) and @reached_at is some(ours) {
    @reached_at = min(ours, theirs)
  }

  @times = proof_only(times)
}
