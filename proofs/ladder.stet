// Why a ladder's level is the highest that its items reach.

part of ladder

// Since fewer items are ahead than the next level needs, no higher level has been reached.
pub proof fn Ladder.ahead_is_the_most(self) {
  claim @at_least(@level + 1) == @ahead
  claim every rank: Positive { 0 <= @at_least(rank) <= @ahead }
}
