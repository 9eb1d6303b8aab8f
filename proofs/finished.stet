// Why a Sketch's date is never early.

part of finished

// A level that has been reached at all had been reached by the latest time.
pub proof fn scores_reach_by_the_latest(
  scale: Scale,
  history: [Finished],
  level: Int,
  date: Moment?,
) {
  require reaches(scale, scores_of(history), level)

  claim if is_latest(finish_times(history), date) and date is some(latest) {
    count_by(scale, history, level, latest) >= level
  }
}
