// The lemma behind the claim that attempts agree with their session's ending.
part of session

proof fn ends_as_logged(attempt: Attempt, events: [Event], kept: [Event]) {
  require attempts.is_logged(attempt, up_to_ending(kept))
  require restarts.without_positions(kept) == restarts.without_positions(events)
  claim agrees(attempt.outcome, attempts.ending_of(events))
}
