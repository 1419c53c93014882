// Finds what a log's owner should know about it before trusting the numbers.
import ./attempts { played_size, up_to_ending }
import ./geometry { tile }
import ./level { Level }
import ./log { Event, Log, Sample }
import ./restarts

// After a death, a position that's later than this and at least this far across isn't the body's.
const max_fall_milliseconds = 5000
const least_play_distance = 4 * tile

pub table Warning   | message: Str {
  torn_line         | "its last line is incomplete, and was left out"
  play_after_ending | "play goes on after its finish or quit, and was left out"
  missing_restart   | "play after a death was left out, as no restart was logged"
  placeless_death   | "a death with no position was left out"
  off_the_map       | "most positions are off the map: x and y are in tiles, and y runs down"
}

// `moveless` is the log's events, less the positions that its restarts' moves leave out.
pub fn find(log: Log, moveless: [Event], level: Level) -> List<Warning> {
  Warning.all.filter(warning => applies(warning, log, moveless, level))
}

fn applies(warning: Warning, log: Log, moveless: [Event], level: Level) -> Bool {
  match warning {
    :torn_line => log.is_torn
    :play_after_ending => log.events[played_size(log.events)..].any(event => event is :position(_))
    :missing_restart => acts_while_dead(up_to_ending(moveless)) or has_play_after_death(moveless)
    :placeless_death => has_placeless_death(up_to_ending(moveless))
    :off_the_map => is_mostly_off_the_map(up_to_ending(moveless), level)
  }
}

// A tester who's dead can't finish, or die again.
fn acts_while_dead(events: [Event]) -> Bool {
  var is_dead = false
  for event in events {
    if is_dead and event is :death(_) | :finish(_) { return true }
    if event is :death(_) { is_dead = true }
    if event is :restart(_) { is_dead = false }
  }

  false
}

fn has_play_after_death(events: [Event]) -> Bool {
  for at in 1..played_size(events) {
    if events[at] is :death(time) and events[at - 1] is :position(last) {
      if plays_on(Sample { time, point: last.point }, events[at + 1..]) { return true }
    }
  }

  false
}

// Whether the events that follow a death can't be a falling body.
fn plays_on(death: Sample, rest: [Event]) -> Bool {
  // A position just before a restart may be the respawn, even if the session ends between them.
  next_restart = rest.first_where(event => event is :restart(_))
  for event in rest {
    :position(sample) = event else break
    if next_restart is some(:restart(line))
        and line.old_time - sample.time <= restarts.max_lag_milliseconds {
      break
    }

    is_late = sample.time - death.time > max_fall_milliseconds
    is_far = (sample.point.x - death.point.x).abs() >= least_play_distance
    if is_late and is_far { return true }
  }

  false
}

// A death's own x and y are a position before it, so a death that has a place never comes first.
fn has_placeless_death(events: [Event]) -> Bool {
  for at, event in events {
    if event is :death(_) and (at == 0 or events[at - 1] is :restart(_)) { return true }
  }

  false
}

fn is_mostly_off_the_map(events: [Event], level: Level) -> Bool {
  on_map = events.count(event => event is :position(sample) and level.has(sample.point))
  events.count(event => event is :position(_)) > 2 * on_map
}
