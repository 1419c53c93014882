// The lemma behind the claim that attempts agree with their session's ending.
part of session

proof fn ends_as_logged(attempt: Attempt, events: [Event], size: Int, played: [Event]) {
  require size == played_size(events) and attempts.is_logged(attempt, played)
  require restarts.without_positions(played) == restarts.without_positions(events[..size])
  require if events[..size].last() is some(:finish | :quit) {
    played.last() == events[..size].last()
  }

  claim agrees(attempt.outcome, attempts.ending_of(events))

  spec end = attempt.first_event + attempt.path.size
  prove if attempt.outcome is :finished | :quit { events[..size].has(played[end]) }
}
