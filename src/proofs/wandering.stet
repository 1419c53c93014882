// The lemma behind the claim that every wander really happened.
part of wandering

proof fn run_is_real(attempt: Attempt, trips: [Backtrack], first: Int, end: Int, wander: Wander) {
  require are_trips(attempt.path, trips) and 0 <= first and first + 2 <= end <= trips.size
  require sums_up(wander, attempt.path, trips[first..end])
  claim is_real(wander, attempt)

  spec run = trips[first..end]
  prove every i in 0..wander.turns.size {
    any sample in attempt.path { sample.point == wander.turns[i] }
  } by {
    spec trip = run[i / 2]
    prove goes_back(attempt.path, trip.from, trip.to)
    prove wander.turns[i] == attempt.path[if i % 2 == 0 { trip.from } else { trip.to }].point
  }

  prove is_next_trip(attempt.path, run[0], run[1])
}
