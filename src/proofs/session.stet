// The lemma behind the claim that only a limit changes a log's ending.
part of session

proof fn positions_end_nothing(kept: [Event], events: [Event]) {
  require restarts.without_positions(kept) == restarts.without_positions(events)
  claim attempts.ending_of(kept) == attempts.ending_of(events)
}
