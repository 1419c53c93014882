// Finds a tester's jumps, and how each one went. It looks inside one attempt at a time, so a
// restart is never a jump or a return to a ledge.
import ./attempts { Attempt, Path }
import ./geometry { Point, tile }
import ./ledges { Ledge }
import ./level { Level }
import ./log { Event, Sample }

// A jump falls short if it lands this many rows below both its ledge and a target.
const short_fall = 2

// A tester who goes further than this beyond a ledge has found some way on.
const way_on_distance = 10 * tile

// `back_at` is where the attempt's path is next on the ledge that the jump left.
pub type JumpOutcome = missed(back_at: Size) | got_past | unsettled

// Its path is a stretch of its attempt's, which begins at the place `start` in that.
pub data Jump { ledge: Ledge, start: Size, path: Path, outcome: JumpOutcome }

pub fn Jump.takeoff(self) -> Point { @path[0].point }

// This is the landing, if there is one.
pub fn Jump.last_point(self) -> Point { @path[@path.size - 1].point }

pub fn Jump.is_miss(self) -> Bool { @outcome is :missed(_) }

// What the rest of an attempt holds, after some position.
data Ahead {
  // The next position that's on a ledge, and that ledge, or else the attempt's last and none.
  end: Size,
  landing: Ledge? = none,
  // The next position on each ledge.
  next_on: Map<Ledge, Size> = Map(),
  furthest: Int,
}

pub fn find(attempt: Attempt, level: Level) -> List<Jump> {
  claim every jump in result { is_jump_of(jump, attempt, level) }

  // Each jump is there once, in order, and none is left out.
  claim every i in 1..result.size { result[i - 1].start < result[i].start }
  claim every start in 0..attempt.path.size {
    every end in 0..attempt.path.size {
      if is_jump(attempt.path, start, end, level) {
        any jump in result { jump.start == start }
      }
    }
  }

  // How a jump went depends on all that follows it, so the path is read backward.
  path = attempt.path
  var found = List<Jump>(), ahead = Ahead { end: path.size - 1, furthest: attempt.last_point().x }
  for start, sample in reverse path {
    invariant is_ahead(ahead, path, start, level)
    invariant every at in start..path.size { path[at].point.x <= ahead.furthest }
    invariant any at in min(start, path.size - 1)..path.size { path[at].point.x == ahead.furthest }
    invariant every jump in found { is_jump_of(jump, attempt, level) and jump.start >= start }
    invariant every from in start..path.size {
      every end in 0..path.size {
        if is_jump(path, from, end, level) {
          any jump in found { jump.start == from }
        }
      }
    }

    ahead.furthest = max(ahead.furthest, sample.point.x)
    ledge = ledges.under(sample.point, level) else continue
    if path[ahead.end].point.x >= ledge.right_edge() {
      outcome = outcome_of(ledge, ahead, attempt, level)
      prove is_jump(path, start, ahead.end, level)
      prove is_outcome(outcome, ledge, attempt, start, ahead.end, level)
      found.push(Jump { ledge, start, path: path[start..ahead.end + 1], outcome })
    }

    (ahead.end, ahead.landing) = (start, ledge)
    ahead.next_on[ledge] = start
  }

  found.reverse()
  found
}

// Whether that tells of the ledges that the path is on, from `from` on.
spec fn is_ahead(ahead: Ahead, path: [Sample], from: Int, level: Level) -> Bool {
  every at in from..ahead.end { ledge_at(path, at, level) is none }
    and (if ahead.landing is none {
      ahead.end == path.size - 1 and (from == path.size or ledge_at(path, ahead.end, level) is none)
    } else {
      from <= ahead.end and ledge_at(path, ahead.end, level) == ahead.landing
    })
    and every ledge: Ledge {
      if ahead.next_on.get(ledge) is some(next) {
        is_next_on(path, from, next, ledge, level)
      } else {
        every at in from..path.size { ledge_at(path, at, level) != some(ledge) }
      }
    }
}

fn outcome_of(ledge: Ledge, ahead: Ahead, attempt: Attempt, level: Level) -> JumpOutcome {
  if ahead.landing is some(landing) {
    if not falls_short(ledge, landing, level) { return :got_past }
    if ahead.next_on.get(ledge) is some(back_at) { return :missed(back_at) }
  }

  goes_on = attempt.outcome is :finished or ahead.furthest > ledge.right_edge() + way_on_distance
  if goes_on { :got_past } else { :unsettled }
}

fn falls_short(ledge: Ledge, landing: Ledge, level: Level) -> Bool {
  claim result == is_short(ledge, landing, level)

  ledge.row <= landing.row - short_fall
    and ledge.has_target_down_to(landing.row - short_fall, level)
}

spec fn is_short(ledge: Ledge, landing: Ledge, level: Level) -> Bool {
  landing.row - ledge.row >= 2 and any target: Ledge {
    ledges.is_target(target, ledge, level) and landing.row - target.row >= 2
  }
}

spec fn ledge_at(path: [Sample], at: Int, level: Level) -> Ledge? {
  if 0 <= at < path.size { ledges.under(path[at].point, level) } else { none }
}

// Whether a jump runs between those two positions of the path.
spec fn is_jump(path: [Sample], start: Int, end: Int, level: Level) -> Bool {
  0 <= start < end < path.size
    and ledge_at(path, start, level) is some(ledge)
    and every at in start + 1..end { ledge_at(path, at, level) is none }
    and (ledge_at(path, end, level) is not none or end == path.size - 1)
    and path[end].point.x >= 1000 * (ledge.last + 1)
}

// Whether the attempt has that jump in it, and bears out its outcome.
pub spec fn is_jump_of(jump: Jump, attempt: Attempt, level: Level) -> Bool {
  end = jump.start + jump.path.size - 1
  is_jump(attempt.path, jump.start, end, level)
    and ledge_at(attempt.path, jump.start, level) == some(jump.ledge)
    and jump.path == attempt.path[jump.start..end + 1]
    and is_outcome(jump.outcome, jump.ledge, attempt, jump.start, end, level)
}

spec fn is_outcome(
  outcome: JumpOutcome,
  ledge: Ledge,
  attempt: Attempt,
  start: Size,
  end: Int,
  level: Level,
) -> Bool {
  path = attempt.path
  fell_short = ledge_at(path, end, level) is some(landing) and is_short(ledge, landing, level)
  is_missed = fell_short
    and any at in end + 1..path.size { ledge_at(path, at, level) == some(ledge) }
  is_past = (ledge_at(path, end, level) is not none and not fell_short)
    or attempt.outcome == :finished
    or any at in start + 1..path.size { path[at].point.x > 1000 * (ledge.last + 1) + 10_000 }
  match outcome {
    :missed(back_at) => is_missed and is_next_on(path, end + 1, back_at, ledge, level)
    :got_past => not is_missed and is_past
    :unsettled => not is_missed and not is_past
  }
}

// Whether `next` is the first position on the ledge, from `from` on.
spec fn is_next_on(path: [Sample], from: Int, next: Int, ledge: Ledge, level: Level) -> Bool {
  from <= next
    and ledge_at(path, next, level) == some(ledge)
    and every at in from..next { ledge_at(path, at, level) != some(ledge) }
}

// All that the log has from a takeoff to the jump's end, and on to a miss's return, is positions.
pub proof fn a_restart_is_never_a_jump_or_a_return(
  events: [Event],
  attempt: Attempt,
  jump: Jump,
  level: Level,
) {
  require attempts.is_logged(attempt, events) and is_jump_of(jump, attempt, level)
  claim every at in jump.start..jump.start + jump.path.size {
    events[attempt.first_event + at] is :position(_)
  }

  claim if jump.outcome is :missed(back_at) {
    every at in jump.start..=back_at { events[attempt.first_event + at] is :position(_) }
  }
}

// Nobody is said to have missed without ending up lower and further on, and then coming back up.
// The least fall is two rows, from a quarter of a tile below one top to a tile above the other.
pub proof fn a_miss_is_a_fall_and_a_climb(attempt: Attempt, jump: Jump, level: Level) {
  require is_jump_of(jump, attempt, level)
  claim if jump.outcome is :missed(back_at) {
    every on_ledge in [jump.takeoff(), attempt.path[back_at].point] {
      on_ledge.x < jump.last_point().x and on_ledge.y + 750 <= jump.last_point().y
    }
  }
}
