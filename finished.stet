// The history of a tracker of finished scores, which only proofs have. It says how many scores
// there truly were by any date.

part proofs/finished

import ./dates { is_latest }
import ./levels { reaches }
import ./scale { Scale }

pub spec data Finished { score: Int, at: Moment }

pub spec fn scores_of(history: [Finished]) -> [Int] { history.map(finished => finished.score) }

pub spec fn finish_times(history: [Finished]) -> [Moment] { history.map(finished => finished.at) }

// How many of the scores that were finished by a date count toward a level.
pub spec fn count_by(scale: Scale, history: [Finished], level: Int, date: Moment) -> Int {
  history.count(finished => finished.at <= date and scale.meets(finished.score, level))
}
