// Finds where a tester went back and forth. It looks inside one attempt at a time, so the move back
// to a checkpoint is never seen.
import ./attempts { Attempt, Path }
import ./geometry { Point, Span, tile }
import ./log { Event, Sample }

// A shorter step back is a run-up for a jump, or a dodge.
const turn_distance = 4 * tile

// A trip to the left, between two of a path's samples.
data Backtrack { from: Size, to: Size }

fn backtracks(path: Path) -> List<Backtrack> {
  claim every trip in result { goes_back(path, trip.from, trip.to) }
  claim if result.is_empty() {
    every to in 0..path.size {
      every from in 0..to { not goes_back(path, from, to) }
    }
  }

  // Each trip is whole: none could be cut in two or joined to the next, and none is missed.
  claim are_trips(path, result) and never_goes_back(path, end_of(result), path.size)

  // `peak` is the rightmost sample since the last trip, and `trough` is the leftmost of this trip.
  var trips = List<Backtrack>(), peak: Size = 0, trough: Size? = none
  for at, sample in path {
    invariant are_trips(path, trips) and end_of(trips) <= peak and (peak < at or peak == 0)
    invariant trips.is_empty() or path[peak].point.x - path[end_of(trips)].point.x >= 4000
    invariant if trough is some(low) {
      low < at
        and goes_back(path, peak, low)
        and never_goes_back(path, end_of(trips), peak + 1)
        and never_goes_forward(path, peak, at)
        and every i in peak..at { path[low].point.x <= path[i].point.x <= path[peak].point.x }
        and every i in end_of(trips)..peak { path[i].point.x <= path[peak].point.x }
    } else {
      never_goes_back(path, end_of(trips), at)
        and every i in end_of(trips)..at { path[i].point.x <= path[peak].point.x }
        and every i in peak..at { path[peak].point.x - path[i].point.x < 4000 }
    }

    x = sample.point.x
    if trough is some(low) {
      if x < path[low].point.x {
        trough = at
      } else if x - path[low].point.x >= turn_distance {
        trips.push(Backtrack { from: peak, to: low })
        (peak, trough) = (at, none)
      }
    } else if x > path[peak].point.x {
      peak = at
    } else if path[peak].point.x - x >= turn_distance {
      trough = at
    }
  }

  if trough is some(low) { trips.push(Backtrack { from: peak, to: low }) }
  trips
}

spec fn goes_back(path: [Sample], from: Int, to: Int) -> Bool {
  0 <= from < to < path.size and path[from].point.x - path[to].point.x >= 4000
}

spec fn never_goes_back(path: [Sample], start: Int, end: Int) -> Bool {
  every to in start..end {
    every from in start..to { not goes_back(path, from, to) }
  }
}

spec fn never_goes_forward(path: [Sample], start: Int, end: Int) -> Bool {
  0 <= start and end <= path.size and every to in start..end {
    every from in start..to { path[to].point.x - path[from].point.x < 4000 }
  }
}

spec fn end_of(trips: [Backtrack]) -> Int {
  if trips.size > 0 { trips[trips.size - 1].to } else { 0 }
}

// Whether these are the path's first trips. Each runs from its rightmost position to its leftmost,
// and the tester comes 4 tiles or more to the right between two trips, but never during one.
spec fn are_trips(path: [Sample], trips: [Backtrack]) -> Bool {
  every i in 0..trips.size {
    is_next_trip(path, if i > 0 { some(trips[i - 1]) } else { none }, trips[i])
  }
}

spec fn is_next_trip(path: [Sample], previous: Backtrack?, trip: Backtrack) -> Bool {
  goes_back(path, trip.from, trip.to)
    and never_goes_forward(path, trip.from, trip.to + 1)
    and every i in trip.from..trip.to {
      path[trip.to].point.x <= path[i].point.x <= path[trip.from].point.x
    }
    and if previous is some(before) {
      before.to < trip.from
        and path[trip.from].point.x - path[before.to].point.x >= 4000
        and never_goes_back(path, before.to, trip.from + 1)
    } else {
      never_goes_back(path, 0, trip.from + 1)
    }
}

// Everything that the log has between the two ends of a backtrack is a position.
pub proof fn a_restart_is_never_backtracking(events: [Event], attempt: Attempt) {
  require attempts.is_logged(attempt, events)
  claim every trip in backtracks(attempt.path) {
    every at in trip.from..=trip.to { events[attempt.first_event + at] is :position(_) }
  }
}

// Two or more backtracks over the same ground. A single one may just be the way that the level
// goes.
pub data Wander { span: Span, turns: List<Point>, duration: Duration }

pub fn wanders(attempt: Attempt) -> List<Wander> {
  path = attempt.path
  var groups = List<List<Backtrack>>()
  for trip in backtracks(path) {
    if edit groups.last() is some(group) and retreads(path, trip, group[group.size - 1]) {
      group.push(trip)
    } else {
      groups.push([trip])
    }
  }

  groups.filter(group => group.size >= 2).map(group => wander_of(path, group))
}

fn retreads(path: Path, trip: Backtrack, previous: Backtrack) -> Bool {
  ground_of(path, trip).overlaps(ground_of(path, previous))
}

fn ground_of(path: Path, trip: Backtrack) -> Span {
  Span { left: path[trip.to].point.x, right: path[trip.from].point.x }
}

fn wander_of(path: Path, trips: [Backtrack]) -> Wander {
  var span = ground_of(path, trips[0]), turns = List<Point>()
  for trip in trips {
    span = span.union(ground_of(path, trip))
    turns.extend([path[trip.from].point, path[trip.to].point])
  }

  milliseconds = path[trips[trips.size - 1].to].time - path[trips[0].from].time
  Wander { span, turns, duration: Duration.from_ms(milliseconds) }
}
