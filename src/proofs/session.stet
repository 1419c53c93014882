// The lemmas behind the claims about a session's ending.
part of session

proof fn ends_as_logged(attempt: Attempt, events: [Event]) {
  require attempts.is_logged(attempt, up_to_ending(events))
  claim agrees(attempt.outcome, attempts.ending_of(events))
}

proof fn positions_end_nothing(kept: [Event], events: [Event]) {
  require restarts.without_positions(kept) == restarts.without_positions(events)
  claim attempts.ending_of(kept) == attempts.ending_of(events)
}

proof fn cutting_makes_no_ending(shown: [Event], events: [Event]) {
  require shown.size <= events.size and shown == events[..shown.size]
  claim attempts.ending_of(shown) == attempts.ending_of(events)
    or (shown.size < events.size and attempts.ending_of(shown) == :cut_off)
}

proof fn cutting_keeps_an_early_ending(limit: Seconds, events: [Event]) {
  spec shown = time_limit.up_to(limit, events)
  claim (attempts.ending_of(shown) != :cut_off) == ends_within(limit, events)
  claim if ends_within(limit, events) { up_to_ending(shown) == up_to_ending(events) }
}
