# eddington
Tracks the largest number n for which n items each reached at least n.
