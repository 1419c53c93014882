// Leaves out what was played after the first seconds of a session.
import ./game_clock { Milliseconds }
import ./log { Event }

pub type Seconds = Int where 1 <= it <= 86_400

// Returns the events up to the first that's after the limit, or all of them if there's no limit.
// The session began when the clock read `start`.
pub fn up_to(limit: Seconds?, start: Milliseconds, events: [Event]) -> [Event] {
  claim result.size <= events.size and result == events[..result.size]
  claim every at in 0..result.size { is_within(limit, start, events, at) }
  claim result.size == events.size or not is_within(limit, start, events, result.size)

  seconds = limit else return events
  var set_back = 0
  for at, event in events {
    invariant if at < events.size {
      elapsed_at(start, events, at) == clock_at(events[at]) + set_back - start
    }

    elapsed = clock_at(event) + set_back - start
    if elapsed > seconds * 1000 { return events[..at] }
    if event is :restart(restart) { set_back += restart.old_time - restart.new_time }
  }

  events
}

// A restart goes by the clock of the lines before it.
fn clock_at(event: Event) -> Milliseconds {
  match event {
    :position(sample) => sample.time
    :restart(restart) => restart.old_time
    :death(time) | :finish(time) | :quit(time) => time
  }
}

pub spec fn is_within(limit: Seconds?, start: Milliseconds, events: [Event], at: Int) -> Bool {
  if limit is some(seconds) { elapsed_at(start, events, at) <= seconds * 1000 } else { true }
}

// Adds up the milliseconds from the start to each event in turn, as far as the one at `at`.
spec fn elapsed_at(start: Milliseconds, events: [Event], at: Int) -> Int {
  if at < 0 or at >= events.size { return 0 }
  if at == 0 { return readings(events[0]).0 - start }
  elapsed_at(start, events, at - 1) + readings(events[at]).0 - readings(events[at - 1]).1
}

// What the clock read just before an event, and just after it.
spec fn readings(event: Event) -> (Int, Int) {
  match event {
    :position(sample) => (sample.time, sample.time)
    :restart(restart) => (restart.old_time, restart.new_time)
    :death(time) | :finish(time) | :quit(time) => (time, time)
  }
}
