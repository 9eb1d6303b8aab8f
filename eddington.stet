// Tracks the largest number n for which n items each reached at least n, such as a cyclist's
// Eddington number or a scholar's h-index, on any rising scale of thresholds.

pub module

import ./closings
import ./keyed_sketch
import ./levels
import ./overflow
import ./plans
import ./scale
import ./scores
import ./sketch
import ./tallies
import ./totals

// The thresholds of the levels.
pub type Scale = scale.Scale
pub type Positive = scale.Positive

// The exact and approximate trackers of finished scores.
pub type Scores = scores.Scores
pub type Sketch = sketch.Sketch

// The exact and approximate trackers of increments to keyed scores.
pub type Tallies<K: Key + Copy + Owned> = tallies.Tallies<K>
pub type KeyedSketch<K: Key + Copy + Owned> = keyed_sketch.KeyedSketch<K>

// What a level requires.
pub type Goal = levels.Goal
pub type Plan<K: Owned> = plans.Plan<K>
pub type TopUp<K: Owned> = plans.TopUp<K>

// Why a call was refused.
pub type FallingScale = scale.FallingScale
pub type DifferentScales = scale.DifferentScales
pub type DifferentPrecisions = sketch.DifferentPrecisions
pub type NegativeIncrement = totals.NegativeIncrement
pub type TooLate = closings.TooLate
pub type Overflow = overflow.Overflow
