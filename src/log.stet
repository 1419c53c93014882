// Turns the lines of one session's log into events, and settles what's on each side of a restart.
import ./game_clock { Milliseconds, Restart }
import ./geometry { Point }
import ./late_deaths
import ./log_lines { Line, Trail }

pub data Sample { time: Milliseconds, point: Point }

// Only a position has a place. Games differ on whether a restart's line has the place that the
// tester left or the one that they came back to, so neither is used.
pub type Event =
  | position(Sample)
  | death(Milliseconds)
  | restart(Restart)
  | finish(Milliseconds)
  | quit(Milliseconds)

pub data Log {
  // The time on the first line as written, which may be a restart that's read later.
  start: Milliseconds = 0,
  events: List<Event>,
  // Whether the file stopped partway through a line, which was left out.
  is_torn: Bool = false,
}

pub fn read(bytes: [u8]) -> Log {
  var (lines, is_torn) = log_lines.read(bytes)
  start = lines.first()?.time else 0
  late_deaths.put_in_order(edit lines)
  Log { start, events: events_from(lines), is_torn }
}

fn events_from(lines: [Line]) -> List<Event> {
  var events = List<Event>(), trail = Trail {}
  events.reserve(lines.size)
  for line in lines {
    if trail.is_repeat(line) { continue }
    (time, previous_time) = (line.time, trail.time)
    trail.follow(line)

    // If this line is a restart too, the change of clock is its own, and mustn't be in both.
    if time < previous_time and line.entry is not :restart { set_clock_back(edit events, time) }

    if line.point() is some(point) { events.push(:position(Sample { time, point })) }
    match line.entry {
      :pos(_) => {}
      :death(_) => events.push(:death(time))
      :restart => add_restart(edit events, previous_time, time)
      :finish => events.push(:finish(time))
      :quit => events.push(:quit(time))
    }
  }

  events
}

// Within one frame, a game may move the tester and log their position before it logs the restart.
// So the last position is dropped if it's from that instant, or the move back would look like
// travel.
fn add_restart(edit events: List<Event>, previous_time: Milliseconds, time: Milliseconds) {
  if events.last() is some(:position(sample)) and sample.time == time { _ = events.pop() }
  events.push(:restart(Restart.new(previous_time, time)))
}

// Gives a change of clock to the restart just before it. Any positions between them are the old
// one, logged again.
fn set_clock_back(edit events: List<Event>, time: Milliseconds) {
  while events.last() is some(:position(_)) { _ = events.pop() }
  if edit events.last() is some(:restart(restart)) { restart.set_back_to(time) }
}
