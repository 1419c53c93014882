// The lemmas behind the claims about a restart's move.
part of restarts

// What's true of the whole log is true of each stretch between its restarts.
proof fn stretch_has_no_move(
  events: [Event],
  start: Int,
  end: Int,
  before: Restart?,
  after: Restart?,
) {
  require 0 <= start <= end <= events.size and is_boundary(events, start, before)
  require has_no_restart(events[start..end])
  require if after is some(restart) { end < events.size and events[end] == :restart(restart) }
  claim if has_no_move(events) { is_settled(events[start..end], before, after) }
}

// Settled stretches, with their restarts between them, make a log that has no move.
proof fn joins_without_a_move(kept: [Event], stretch: [Event], before: Restart?, after: Restart?) {
  require has_no_move(kept) and is_boundary(kept, kept.size, before)
  require has_no_restart(stretch) and is_settled(stretch, before, after)

  spec joined = if after is some(restart) {
    kept + stretch + [:restart(restart)]
  } else {
    kept + stretch
  }

  claim has_no_move(joined)
}

proof fn keeps_the_rest(events: [Event], first: Int, end: Int) {
  require 0 <= first <= end <= events.size and every i in 0..first { events[i] is :position(_) }

  spec rest = events[end..].filter(event => event is not :position(_))
  claim without_positions(events[first..end] + rest) == without_positions(events)
}

// If `first` is the earlier restart's last move and `end` is the later one's first, the positions
// from one to the other are just those that are kept.
proof fn sifts_to_a_run(stretch: [Event], first: Int, end: Int, before: Restart?, after: Restart?) {
  require 0 <= first <= end <= stretch.size
  require first == 0 or (first < end and owner_at(stretch, first, before, after) == :earlier)
  require end == stretch.size or owner_at(stretch, end, before, after) == :later
  require every i in 1..end { owner_at(stretch, i, before, after) != :later }
  require every i in first + 1..end { owner_at(stretch, i, before, after) == :neither }
  claim sifted(stretch, before, after) == stretch[first..end] + without_positions(stretch[end..])

  sifts_prefix(stretch, first, end, stretch.size, before, after)
}

proof fn sifts_prefix(
  stretch: [Event],
  first: Int,
  end: Int,
  count: Int,
  before: Restart?,
  after: Restart?,
) {
  require 0 <= first <= end <= stretch.size and 0 <= count <= stretch.size
  require every i in 0..first { is_left_out(stretch, i, before, after) }
  require every i in first..end { not is_left_out(stretch, i, before, after) }
  require every i in end..stretch.size {
    is_left_out(stretch, i, before, after) == (stretch[i] is :position(_))
  }

  claim range_list(0, count).flat_map(at => sifted_at(stretch, at, before, after))
    == stretch[min(first, count)..min(end, count)]
      + without_positions(stretch[end..max(end, count)])

  if count > 0 {
    sifts_prefix(stretch, first, end, count - 1, before, after)
    prove range_list(0, count) == range_list(0, count - 1) + [count - 1]
  }
}

proof fn outcomes_of_stretch(stretch: [Event], line: Restart, rest: [Event]) {
  require has_no_restart(stretch)

  spec stop = without_positions(stretch).first() else Event.restart(line)
  claim outcomes(stretch + [:restart(line)] + rest)
    == (if begins_an_attempt(stretch) { [some(stop)] } else { [] }) + outcomes(rest)
}

proof fn only_positions_are_lost(events: [Event], before: Restart?) {
  claim without_positions(kept_of(events, before)) == without_positions(events)
  claim outcomes(kept_of(events, before)) == outcomes(events)

  if events.find_where(event => event is :restart(_)) is some(at) and events[at] is :restart(line) {
    spec rest = events[at + 1..]
    only_positions_are_lost(rest, line)
    sifting_keeps_the_attempt(events[..at], before, line)
    prove events == events[..at] + [:restart(line)] + rest
    outcomes_of_stretch(sifted(events[..at], before, line), line, kept_of(rest, line))
  } else {
    sifting_keeps_the_attempt(events, before, none)
  }
}

proof fn sifting_keeps_the_attempt(stretch: [Event], before: Restart?, after: Restart?) {
  require has_no_restart(stretch)

  spec kept = sifted(stretch, before, after)
  claim has_no_restart(kept) and begins_an_attempt(kept) == begins_an_attempt(stretch)
  claim without_positions(kept) == without_positions(stretch)

  spec end = range_list(0, stretch.size)
      .find_where(at => owner_at(stretch, at, before, after) == :later)
    else stretch.size
  spec first = range_list(0, end)
      .find_last_where(at => owner_at(stretch, at, before, after) == :earlier)
    else 0

  sifts_to_a_run(stretch, first, end, before, after)
  keeps_the_rest(stretch, first, end)
}

proof fn ending_stays_last(events: [Event], before: Restart?) {
  claim if events.last() is some(:finish(_) | :quit(_)) {
    kept_of(events, before).last() == events.last()
  }

  if events.find_where(event => event is :restart(_)) is some(at) and events[at] is :restart(line) {
    ending_stays_last(events[at + 1..], line)
  }
}
