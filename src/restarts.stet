// A game may log a restart a little before or after it moves the tester back. That move is then a
// step between two positions of one attempt, and would pass for travel.
part proofs/restarts

import ./game_clock { Restart }
import ./geometry { tile }
import ./log { Event, Sample }

const least_move = 4 * tile
pub const max_lag_milliseconds = 2000

// Returns the events without the positions that lie between a restart's move and its line.
pub fn leave_out_moves(events: [Event]) -> List<Event> {
  claim has_no_move(result)
  claim if has_no_move(events) { result == events }

  // Just the positions between a move and its line are left out, and the rest stays in order.
  claim result == kept_of(events, none)

  // No death, restart or ending is ever lost, and an ending stays at the end.
  claim without_positions(result) == without_positions(events)
  claim if events.last() is some(:finish(_) | :quit(_)) { result.last() == events.last() }

  // No attempt is lost or made up, and each keeps its outcome.
  claim outcomes(result) == outcomes(events)

  proof only_positions_are_lost(events, none)
  proof ending_stays_last(events, none)
  var kept = List<Event>(), start: Size = 0, before: Restart? = none
  for at, event in events {
    // What's kept ends at a restart, so nothing that's added can make a move of a step in it.
    invariant has_no_move(kept) and is_boundary(kept, kept.size, before)
    invariant if has_no_move(events) { kept == events[..start] }

    // What's been kept, and what the rest of the log will add, make the answer.
    invariant kept + kept_of(events[start..], before) == kept_of(events, none)

    if event is :restart(after) {
      proof stretch_has_no_move(events, start, at, before, after)
      proof joins_without_a_move(kept, trimmed(events[start..at], before, after), before, after)
      kept.append(trimmed(events[start..at], before, after))
      kept.push(event)
      (start, before) = (at + 1, after)
    }
  }

  proof stretch_has_no_move(events, start, events.size, before, none)
  proof joins_without_a_move(kept, trimmed(events[start..], before, none), before, none)
  kept.append(trimmed(events[start..], before, none))
  kept
}

// Takes the events between two restarts, and keeps the positions from the last move of the earlier
// restart up to the first move of the later one. A death is kept, so the outcome doesn't change.
fn trimmed(stretch: [Event], before: Restart?, after: Restart?) -> List<Event> {
  claim is_settled(result, before, after)
  claim if is_settled(stretch, before, after) { result == stretch }
  claim if has_no_restart(stretch) { has_no_restart(result) }
  claim result == sifted(stretch, before, after)

  var first: Size = 0
  for at in 1..stretch.size {
    // `first` is the earlier restart's last move so far, and the later one has had none.
    invariant first < at
      and (first == 0 or owner_at(stretch, first, before, after) == :earlier)
      and every i in 1..at { owner_at(stretch, i, before, after) != :later }
      and every i in first + 1..at { owner_at(stretch, i, before, after) == :neither }

    (:position(from), :position(to)) = (stretch[at - 1], stretch[at]) else break
    match owner_of(from, to, before, after) {
      :neither => {}
      :earlier => first = at
      :later => {
        proof sifts_to_a_run(stretch, first, at, before, after)
        return stretch[first..at] + stretch[at..].filter(event => event is not :position(_))
      }
    }
  }

  proof sifts_to_a_run(stretch, first, stretch.size, before, after)
  stretch[first..]
}

// Which of the restarts around an attempt a step is the move of.
type Owner = neither | earlier | later

fn owner_of(from: Sample, to: Sample, before: Restart?, after: Restart?) -> Owner {
  claim (result != :neither)
    == (from.point.x - to.point.x >= 4000
      and ((before is some(restart) and to.time - restart.new_time <= 2000)
        or (after is some(restart) and restart.old_time - from.time <= 2000)))

  // It goes to the nearer restart, and to the earlier on a tie.
  claim if result == :earlier { before is not none }
  claim if result == :later { after is not none }
  claim if result != :neither and before is some(earlier) and after is some(later) {
    (result == :earlier) == (to.time - earlier.new_time <= later.old_time - from.time)
  }

  if from.point.x - to.point.x < least_move { return :neither }

  // Each is measured to the step's far end, so that both its ends are that near.
  since = before.map(restart => to.time - restart.new_time) else Int.max_value()
  until = after.map(restart => restart.old_time - from.time) else Int.max_value()
  if min(since, until) > max_lag_milliseconds { return :neither }
  if since <= until { :earlier } else { :later }
}

// Whether no attempt in these events has a restart's move inside it.
pub spec fn has_no_move(events: [Event]) -> Bool {
  every spawn in 0..events.size {
    every at in spawn + 1..events.size { not is_move(events, spawn, at) }
  }
}

// Whether the attempt that begins at `spawn` steps 4 tiles or more to the left at `at`, within 2
// seconds of the restart that begins it or the one that follows it.
spec fn is_move(events: [Event], spawn: Int, at: Int) -> Bool {
  0 <= spawn < at < events.size
    and (spawn == 0 or events[spawn - 1] is :restart(_))
    and every i in spawn..at { events[i] is :position(_) }
    and events[at - 1] is :position(from)
    and events[at] is :position(to)
    and from.point.x - to.point.x >= 4000
    and ((spawn > 0 and events[spawn - 1] is :restart(before) and to.time - before.new_time <= 2000)
      or any line in at..events.size {
        events[line] is :restart(after)
          and after.old_time - from.time <= 2000
          and every i in at..line { events[i] is not :restart(_) }
      })
}

// What's kept of the events that follow the restart `before`, or of a whole log if that's none.
spec fn kept_of(events: [Event], before: Restart?) -> [Event] {
  if events.find_where(event => event is :restart(_)) is some(at) and events[at] is :restart(line) {
    sifted(events[..at], before, line) + [events[at]] + kept_of(events[at + 1..], line)
  } else {
    sifted(events, before, none)
  }
}

// The events between two restarts, less the positions that are left out.
spec fn sifted(stretch: [Event], before: Restart?, after: Restart?) -> [Event] {
  range_list(0, stretch.size).flat_map(at => sifted_at(stretch, at, before, after))
}

spec fn sifted_at(stretch: [Event], at: Int, before: Restart?, after: Restart?) -> [Event] {
  if 0 <= at < stretch.size and not is_left_out(stretch, at, before, after) {
    [stretch[at]]
  } else {
    []
  }
}

// Whether that's a position between a move and its line. While the clock runs forward, no move of
// the earlier restart can follow one of the later, so the last `every` then rules nothing out.
spec fn is_left_out(stretch: [Event], at: Int, before: Restart?, after: Restart?) -> Bool {
  0 <= at < stretch.size
    and stretch[at] is :position(_)
    and (any step in 1..=at { owner_at(stretch, step, before, after) == :later }
      or any step in at + 1..stretch.size {
        owner_at(stretch, step, before, after) == :earlier
          and every i in 1..step { owner_at(stretch, i, before, after) != :later }
      })
}

// Whose move the step to `at` is, in the attempt at the top of a stretch.
spec fn owner_at(stretch: [Event], at: Int, before: Restart?, after: Restart?) -> Owner {
  if 0 < at < stretch.size
      and every i in 0..at { stretch[i] is :position(_) }
      and stretch[at - 1] is :position(from)
      and stretch[at] is :position(to) {
    owner_of(from, to, before, after)
  } else {
    :neither
  }
}

pub spec fn without_positions(events: [Event]) -> [Event] {
  events.filter(event => event is not :position(_))
}

// For each attempt, the event that stops it, or none if the log stops first.
pub spec fn outcomes(events: [Event]) -> [Event?] {
  own: [Event?] = if begins_an_attempt(events) { [without_positions(events).first()] } else { [] }
  at = events.find_where(event => event is :restart(_)) else return own
  own + outcomes(events[at + 1..])
}

spec fn begins_an_attempt(events: [Event]) -> Bool { events.size > 0 and events[0] is :position(_) }

spec fn has_no_restart(events: [Event]) -> Bool {
  every event in events { event is not :restart(_) }
}

// Whether `at` is just after that restart, or the top of the log if there's none.
spec fn is_boundary(events: [Event], at: Int, before: Restart?) -> Bool {
  if before is some(restart) {
    0 < at <= events.size and events[at - 1] == :restart(restart)
  } else {
    at == 0
  }
}

// Whether the attempt at the top of a stretch has no move of the restarts around it.
spec fn is_settled(stretch: [Event], before: Restart?, after: Restart?) -> Bool {
  every at in 1..stretch.size { owner_at(stretch, at, before, after) == :neither }
}
