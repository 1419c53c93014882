// Finds where a tester went back and forth. It looks inside one attempt at a time, so the move back
// to a checkpoint is never seen.
part proofs/wandering

import ./attempts { Attempt, Path }
import ./geometry { Point, Span, tile }
import ./jumps { Jump }
import ./log { Event, Sample }

// A shorter step back is a run-up for a jump, or a dodge.
const turn_distance = 4 * tile

// A trip to the left, between two of a path's samples.
data Backtrack { from: Size, to: Size }

fn backtracks(path: Path) -> List<Backtrack> {
  // Each trip is whole: none could be cut in two or joined to the next, and none is missed.
  claim are_trips(path, result) and never_goes_back(path, end_of(result), path.size)

  // `peak` is the rightmost sample since the last trip, and `trough` is the leftmost of this trip.
  var trips = List<Backtrack>(), peak: Size = 0, trough: Size? = none
  for at, sample in path {
    invariant are_trips(path, trips) and end_of(trips) <= peak and (peak < at or peak == 0)
    invariant trips.is_empty() or path[peak].point.x - path[end_of(trips)].point.x >= 4000
    invariant if trough is some(low) {
      low < at
        and goes_back(path, peak, low)
        and never_goes_back(path, end_of(trips), peak + 1)
        and never_goes_forward(path, peak, at)
        and every i in peak..at { path[low].point.x <= path[i].point.x <= path[peak].point.x }
        and every i in end_of(trips)..peak { path[i].point.x <= path[peak].point.x }
    } else {
      never_goes_back(path, end_of(trips), at)
        and every i in end_of(trips)..at { path[i].point.x <= path[peak].point.x }
        and every i in peak..at { path[peak].point.x - path[i].point.x < 4000 }
    }

    x = sample.point.x
    if trough is some(low) {
      if x < path[low].point.x {
        trough = at
      } else if x - path[low].point.x >= turn_distance {
        trips.push(Backtrack { from: peak, to: low })
        (peak, trough) = (at, none)
      }
    } else if x > path[peak].point.x {
      peak = at
    } else if path[peak].point.x - x >= turn_distance {
      trough = at
    }
  }

  if trough is some(low) { trips.push(Backtrack { from: peak, to: low }) }
  trips
}

spec fn goes_back(path: [Sample], from: Int, to: Int) -> Bool {
  0 <= from < to < path.size and path[from].point.x - path[to].point.x >= 4000
}

spec fn never_goes_back(path: [Sample], start: Int, end: Int) -> Bool {
  every to in start..end {
    every from in start..to { not goes_back(path, from, to) }
  }
}

spec fn never_goes_forward(path: [Sample], start: Int, end: Int) -> Bool {
  0 <= start and end <= path.size and every to in start..end {
    every from in start..to { path[to].point.x - path[from].point.x < 4000 }
  }
}

spec fn end_of(trips: [Backtrack]) -> Int {
  if trips.size > 0 { trips[trips.size - 1].to } else { 0 }
}

// Whether these are the path's first trips. Each runs from its rightmost position to its leftmost,
// and the tester comes 4 tiles or more to the right between two trips, but never during one.
spec fn are_trips(path: [Sample], trips: [Backtrack]) -> Bool {
  every i in 0..trips.size {
    is_next_trip(path, if i > 0 { some(trips[i - 1]) } else { none }, trips[i])
  }
}

spec fn is_next_trip(path: [Sample], previous: Backtrack?, trip: Backtrack) -> Bool {
  goes_back(path, trip.from, trip.to)
    and never_goes_forward(path, trip.from, trip.to + 1)
    and every i in trip.from..trip.to {
      path[trip.to].point.x <= path[i].point.x <= path[trip.from].point.x
    }
    and if previous is some(before) {
      before.to < trip.from
        and path[trip.from].point.x - path[before.to].point.x >= 4000
        and never_goes_back(path, before.to, trip.from + 1)
    } else {
      never_goes_back(path, 0, trip.from + 1)
    }
}

// Everything that the log has between the two ends of a backtrack is a position.
pub proof fn a_restart_is_never_backtracking(events: [Event], attempt: Attempt) {
  require attempts.is_logged(attempt, events)
  claim every trip in backtracks(attempt.path) {
    every at in trip.from..=trip.to { events[attempt.first_event + at] is :position(_) }
  }
}

// Returns the places of the trips that are a walk back from a miss.
fn walks_back(trips: [Backtrack], jumps: [Jump]) -> Set<Int> {
  proved require every j in 0..trips.size {
    every i in 0..j { trips[i].from < trips[j].from }
  }

  claim every at in 0..trips.size { result.has(at) == is_walk_back(trips, jumps, at) }

  var found = Set<Int>()
  for jump in jumps {
    :missed(back_at) = jump.outcome else continue
    next = trips.partition_point(trip => trip.from < jump.start)
    if next < trips.size and trips[next].from < back_at { found.add(next) }
  }

  found
}

// Whether that trip is the first to begin from some miss's takeoff on, and before its return.
spec fn is_walk_back(trips: [Backtrack], jumps: [Jump], at: Int) -> Bool {
  0 <= at < trips.size and any jump in jumps {
    jump.outcome is :missed(back_at)
      and jump.start <= trips[at].from < back_at
      and every earlier in 0..at { trips[earlier].from < jump.start }
  }
}

// Two or more backtracks over the same ground. A single one may just be the way that the level
// goes.
pub data Wander { span: Span, turns: List<Point>, duration: Duration }

// The jumps are the attempt's own.
pub fn wanders(attempt: Attempt, jumps: [Jump]) -> List<Wander> {
  spec all = backtracks(attempt.path)

  // There's one wander for each run of backtracks over the same ground, and there are no others.
  claim result.size == range_list(0, all.size).count(i => ends_run(attempt.path, all, jumps, i + 1))
  claim every wander in result {
    any end in 0..=all.size {
      any first in 0..end {
        is_run(attempt.path, all, jumps, first, end)
          and sums_up(wander, attempt.path, all[first..end])
      }
    }
  }

  claim every end in 0..=all.size {
    every first in 0..end {
      if is_run(attempt.path, all, jumps, first, end) {
        any wander in result { sums_up(wander, attempt.path, all[first..end]) }
      }
    }
  }

  // Nobody is shown as lost where they never were, or without going back, forward and back again.
  claim every wander in result { is_real(wander, attempt) }

  path = attempt.path
  trips = backtracks(path)
  excused = walks_back(trips, jumps)
  var found = List<Wander>(), first: Size = 0
  for last, trip in trips {
    invariant first <= last and not follows_on(path, trips, jumps, first)
    invariant every i in first + 1..=last { follows_on(path, trips, jumps, i) }
    invariant found.size == range_list(0, last).count(i => ends_run(path, trips, jumps, i + 1))
    invariant every wander in found {
      any end in 0..=trips.size {
        any start in 0..end {
          is_run(path, trips, jumps, start, end) and sums_up(wander, path, trips[start..end])
        }
      }
    }

    invariant every end in 0..=last {
      every start in 0..end {
        if is_run(path, trips, jumps, start, end) {
          any wander in found { sums_up(wander, path, trips[start..end]) }
        }
      }
    }

    is_repeated = last + 1 < trips.size and retreads(path, trips[last + 1], trip)
    if is_repeated and not excused.has(last) and not excused.has(last + 1) { continue }
    if last > first {
      wander = wander_of(path, trips[first..last + 1])
      proof run_is_real(attempt, trips, first, last + 1, wander)
      found.push(wander)
    }

    first = last + 1
  }

  found
}

// A wander's run has no walk back in it, and with no miss, only the ground decides what's a run.
pub proof fn a_walk_back_is_never_wandering(attempt: Attempt, jumps: [Jump], first: Int, end: Int) {
  spec trips = backtracks(attempt.path)
  claim if is_run(attempt.path, trips, jumps, first, end) {
    every at in first..end { not is_walk_back(trips, jumps, at) }
  }

  claim if jumps.all(jump => not jump.is_miss()) {
    every at: Int {
      follows_on(attempt.path, trips, jumps, at) == repeats(attempt.path, trips, at)
    }
  }
}

// Whether that trip is in a row with the one before it.
spec fn follows_on(path: [Sample], trips: [Backtrack], jumps: [Jump], at: Int) -> Bool {
  repeats(path, trips, at)
    and not is_walk_back(trips, jumps, at - 1)
    and not is_walk_back(trips, jumps, at)
}

// Whether that trip covers some of the same ground as the one before it.
spec fn repeats(path: [Sample], trips: [Backtrack], at: Int) -> Bool {
  0 < at < trips.size
    and goes_back(path, trips[at - 1].from, trips[at - 1].to)
    and goes_back(path, trips[at].from, trips[at].to)
    and max(path[trips[at - 1].to].point.x, path[trips[at].to].point.x)
      <= min(path[trips[at - 1].from].point.x, path[trips[at].from].point.x)
}

spec fn ends_run(path: [Sample], trips: [Backtrack], jumps: [Jump], end: Int) -> Bool {
  follows_on(path, trips, jumps, end - 1) and not follows_on(path, trips, jumps, end)
}

// Whether `first..end` is two trips or more that follow on, and can't be made longer.
spec fn is_run(path: [Sample], trips: [Backtrack], jumps: [Jump], first: Int, end: Int) -> Bool {
  first + 2 <= end
    and not follows_on(path, trips, jumps, first)
    and every i in first + 1..end { follows_on(path, trips, jumps, i) }
    and not follows_on(path, trips, jumps, end)
}

// Whether the wander turns where those trips do, and covers just their ground and their time.
spec fn sums_up(wander: Wander, path: [Sample], trips: [Backtrack]) -> Bool {
  trips.size > 0
    and wander.turns.size == 2 * trips.size
    and every i, trip in trips {
      trip.from < path.size
        and trip.to < path.size
        and wander.turns[2 * i] == path[trip.from].point
        and wander.turns[2 * i + 1] == path[trip.to].point
    }
    and every turn in wander.turns { wander.span.left <= turn.x <= wander.span.right }
    and any turn in wander.turns { turn.x == wander.span.left }
    and any turn in wander.turns { turn.x == wander.span.right }
    and wander.duration.ms() == path[trips[trips.size - 1].to].time - path[trips[0].from].time
}

pub spec fn is_real(wander: Wander, attempt: Attempt) -> Bool {
  turns = wander.turns
  attempt.extent.left <= wander.span.left
    and wander.span.right <= attempt.extent.right
    and every turn in turns {
      any sample in attempt.path { sample.point == turn }
    }
    and turns.size >= 4
    and turns[0].x - turns[1].x >= 4000
    and turns[2].x - turns[1].x >= 4000
    and turns[2].x - turns[3].x >= 4000
}

fn retreads(path: Path, trip: Backtrack, previous: Backtrack) -> Bool {
  ground_of(path, trip).overlaps(ground_of(path, previous))
}

fn ground_of(path: Path, trip: Backtrack) -> Span {
  Span { left: path[trip.to].point.x, right: path[trip.from].point.x }
}

fn wander_of(path: Path, trips: [Backtrack]) -> Wander {
  claim sums_up(result, path, trips)

  var span = ground_of(path, trips[0]), turns = List<Point>()
  for at, trip in trips {
    invariant if at == 0 {
      span == ground_of(path, trips[0])
    } else {
      any turn in turns { turn.x == span.left } and any turn in turns { turn.x == span.right }
    }

    span = span.union(ground_of(path, trip))
    turns.extend([path[trip.from].point, path[trip.to].point])
  }

  milliseconds = path[trips[trips.size - 1].to].time - path[trips[0].from].time
  Wander { span, turns, duration: Duration.from_ms(milliseconds) }
}
