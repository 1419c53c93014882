// The lemma behind the claim that attempts agree with their session's ending.
part of session

proof fn ends_as_logged(attempt: Attempt, events: [Event]) {
  require attempts.is_logged(attempt, up_to_ending(events))
  claim agrees(attempt.outcome, attempts.ending_of(events))
}
