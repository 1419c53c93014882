// The lemmas behind the claims about a restart's move.
part of restarts

// What's true of the whole log is true of each stretch between its restarts.
proof fn stretch_has_no_move(
  events: [Event],
  start: Int,
  end: Int,
  before: Restart?,
  after: Restart?,
) {
  require 0 <= start <= end <= events.size and is_boundary(events, start, before)
  require has_no_restart(events[start..end])
  require if after is some(restart) { end < events.size and events[end] == :restart(restart) }
  claim if has_no_move(events) { is_settled(events[start..end], before, after) }
}

// Settled stretches, with their restarts between them, make a log that has no move.
proof fn joins_without_a_move(kept: [Event], stretch: [Event], before: Restart?, after: Restart?) {
  require has_no_move(kept) and is_boundary(kept, kept.size, before)
  require has_no_restart(stretch) and is_settled(stretch, before, after)

  spec joined = if after is some(restart) {
    kept + stretch + [:restart(restart)]
  } else {
    kept + stretch
  }

  claim has_no_move(joined)
}

proof fn skips_positions(events: [Event], count: Int) {
  require 0 <= count <= events.size and every i in 0..count { events[i] is :position(_) }
  claim without_positions(events[count..]) == without_positions(events)
}

proof fn keeps_the_rest(events: [Event], first: Int, end: Int) {
  require 0 <= first <= end <= events.size and every i in 0..first { events[i] is :position(_) }

  spec rest = events[end..].filter(event => event is not :position(_))
  claim without_positions(events[first..end] + rest) == without_positions(events)

  skips_positions(events, first)
  prove events[first..] == events[first..end] + events[end..]
  filter_all(rest, event => event is not :position(_))
  filter_join(events[first..end], rest, event => event is not :position(_))
  filter_join(events[first..end], events[end..], event => event is not :position(_))
}
