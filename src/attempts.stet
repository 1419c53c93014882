// Splits a log into attempts, and decides how its session ended.
//
// An attempt is one unbroken run of positions, from the top of the log or from a restart. Positions
// that come after a death, such as a falling body's, belong to no attempt.
import ./geometry { Point, Span }
import ./log { Event, Sample }
import ./restarts

pub table Ending | title: Str {
  finished       | "finished"
  quit           | "quit"
  cut_off        | "cut off"
}

pub type Outcome = died | restarted | finished | quit | cut_off

pub type Path = List<Sample> where it.size > 0

pub type Attempt {
  // The place of the path's first sample among the log's events.
  pub readonly first_event: Size,
  pub readonly path: Path,
  pub readonly outcome: Outcome,
  pub readonly extent: Span,
}
  // The extent runs from the path's leftmost position to its rightmost.
  claim every sample in @path { @extent.left <= sample.point.x <= @extent.right }
  claim any sample in @path { sample.point.x == @extent.left }
  claim any sample in @path { sample.point.x == @extent.right }

// The first finish or quit decides, since a game that's closed after the finish logs both.
pub fn ending_of(events: [Event]) -> Ending {
  claim (result == :finished)
    == any at in 0..events.size { events[at] is :finish(_) and has_no_ending(events[..at]) }
  claim (result == :quit)
    == any at in 0..events.size { events[at] is :quit(_) and has_no_ending(events[..at]) }
  claim (result == :cut_off) == has_no_ending(events)

  at = find_ending(events) else return :cut_off
  if events[at] is :finish(_) { :finished } else { :quit }
}

spec fn has_no_ending(events: [Event]) -> Bool {
  every event in events { event is not :finish(_) | :quit(_) }
}

pub fn find_ending(events: [Event]) -> Size? {
  events.find_where(event => event is :finish(_) | :quit(_))
}

pub fn up_to_ending(events: [Event]) -> [Event] { events[..played_size(events)] }

// Returns how many events there are up to and including the session's ending.
pub fn played_size(events: [Event]) -> Size {
  claim result <= events.size
  claim every at in 0..result - 1 { events[at] is not :finish(_) | :quit(_) }
  claim result == events.size or (result > 0 and events[result - 1] is :finish(_) | :quit(_))

  if find_ending(events) is some(at) { at + 1 } else { events.size }
}

pub fn split(events: [Event]) -> List<Attempt> {
  // Every line that's drawn, backtrack and rate comes from these paths, so none may have a
  // restart's move in it, whichever side of the move its line was logged on.
  proved require restarts.has_no_move(events)

  // No path has a restart or a death inside it, and each has the outcome that the log gives.
  claim every attempt in result { is_logged(attempt, events) }

  // Each attempt is there once, in order, and none is missing.
  claim every i in 1..result.size { result[i - 1].first_event < result[i].first_event }
  claim every at in 0..events.size {
    if is_spawn(events, at) {
      any attempt in result { attempt.first_event == at }
    }
  }

  var attempts = List<Attempt>()
  for at, event in events {
    if event is :position(_) and (at == 0 or events[at - 1] is :restart(_)) {
      attempts.push(attempt_from(events, at))
    }
  }

  attempts
}

// Whether that event is the first position since the log began or the level restarted.
spec fn is_spawn(events: [Event], at: Int) -> Bool {
  0 <= at < events.size
    and events[at] is :position(_)
    and not (at > 0 and events[at - 1] is not :restart(_))
}

// Whether the path is a run of the log's own positions from a spawn, with nothing between them, and
// the event after it is the attempt's outcome.
pub spec fn is_logged(attempt: Attempt, events: [Event]) -> Bool {
  end = attempt.first_event + attempt.path.size
  is_spawn(events, attempt.first_event)
    and end <= events.size
    and every i in 0..attempt.path.size {
      events[attempt.first_event + i] == :position(attempt.path[i])
    }
    and match attempt.outcome {
      :died => end < events.size and events[end] is :death(_)
      :restarted => end < events.size and events[end] is :restart(_)
      :finished => end < events.size and events[end] is :finish(_)
      :quit => end < events.size and events[end] is :quit(_)
      :cut_off => end == events.size
    }
}

fn attempt_from(events: [Event], first_event: Size) -> Attempt {
  proved require is_spawn(events, first_event)
  claim result.first_event == first_event and is_logged(result, events)

  var path = List<Sample>(), outcome = Outcome.cut_off
  for at in first_event..events.size {
    match events[at] {
      :position(sample) => {
        path.push(sample)
        continue
      }
      :death(_) => outcome = :died
      :restart(_) => outcome = :restarted
      :finish(_) => outcome = :finished
      :quit(_) => outcome = :quit
    }

    break
  }

  Attempt { first_event, outcome, extent: extent_of(path), path }
}

fn extent_of(path: Path) -> Span {
  leftmost = path.min_by(sample => sample.point.x) else panic("a path isn't empty")
  rightmost = path.max_by(sample => sample.point.x) else panic("a path isn't empty")
  Span { left: leftmost.point.x, right: rightmost.point.x }
}

pub fn Attempt.first_point(self) -> Point { @path[0].point }

pub fn Attempt.last_point(self) -> Point { @path[@path.size - 1].point }

pub fn Attempt.duration(self) -> Duration {
  Duration.from_ms(@path[@path.size - 1].time - @path[0].time)
}
