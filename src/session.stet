// One tester's time with the level.
part proofs/session

import ./attempts { Attempt, Ending, Outcome }
import ./game_clock { Milliseconds }
import ./geometry { Point, tile }
import ./jumps { Jump }
import ./level { Level }
import ./log { Event, Log, Sample }
import ./restarts
import ./time_limit { Seconds }
import ./wandering { Wander }

// How far a tester can shuffle sideways after a respawn without having set out.
const idle_distance = 1 * tile

// After a death, a position that's later than this and at least this far across isn't the body's.
const max_fall_milliseconds = 5000
const least_play_distance = 4 * tile

// Only Session.new can make one, so its claims are true of every session that's shown.
pub type Session {
  pub readonly name: Text,
  pub readonly attempts: List<Attempt>,
  pub readonly jumps: List<Jump>,
  pub readonly wanders: List<Wander>,
  pub readonly ending: Ending,
  // The limit, if that's what cut the session off, and not the end of its log.
  pub readonly cut_off_by: Seconds?,
  // Where the tester was last seen playing. If they quit just after a death, it's where they died.
  pub readonly last_point: Point,
  pub readonly warnings: List<Warning>,
}
  claim if @attempts.last() is some(last) { @last_point == last.path[last.path.size - 1].point }

  // No attempt tells of another ending than its session's. So a crash is never drawn as a quit.
  claim every attempt in @attempts { agrees(attempt.outcome, @ending) }

spec fn agrees(outcome: Outcome, ending: Ending) -> Bool {
  match outcome {
    :died | :restarted => true
    :finished => ending == :finished
    :quit => ending == :quit
    :cut_off => ending == :cut_off
  }
}

// Something about the log that its owner should know before trusting the numbers.
pub table Warning   | message: Str {
  torn_line         | "its last line is incomplete, and was left out"
  play_after_ending | "play goes on after its finish or quit, and was left out"
  missing_restart   | "play after a death was left out, as no restart was logged"
  placeless_death   | "a death with no position was left out"
  off_the_map       | "most positions are off the map: x and y are in tiles, and y runs down"
}

pub fn Session.new(name: Str, log: Log, level: Level, limit: Seconds? = none) -> Session {
  spec moveless = restarts.leave_out_moves(log.events)
  spec counted = time_limit.up_to(limit, log.start, moveless)
  claim result.name == name and result.ending == attempts.ending_of(counted)

  // Only a limit changes the log's ending, and it can only cut the session off.
  claim result.ending == attempts.ending_of(log.events)
    or (limit is not none and result.ending == :cut_off)

  // The limit is named just if the session is cut off, and its log has something after the limit.
  spec goes_on = any at in 0..moveless.size {
    not time_limit.is_within(limit, log.start, moveless, at)
  }

  claim result.cut_off_by == if result.ending == :cut_off and goes_on { limit } else { none }

  // The attempts are all that are in the log up to its ending or the limit, less its moves and the
  // idle ones.
  claim result.attempts
    == attempts.split(up_to_ending(counted)).filter(attempt => sets_out(attempt))
  claim if result.attempts.is_empty() { result.last_point == level.start }
  claim result.jumps == result.attempts.flat_map(attempt => jumps.find(attempt, level))
  claim result.wanders
    == result.attempts.flat_map(attempt => wandering.wanders(attempt, jumps.find(attempt, level)))

  // The warnings go by the whole log.
  claim result.warnings == warnings_for(log, moveless, level)

  // Moves are looked for in the whole log, since a restart's line may come after the ending or the
  // limit.
  kept = restarts.leave_out_moves(log.events)
  shown = time_limit.up_to(limit, log.start, kept)
  proof positions_end_nothing(kept, log.events)
  var found = attempts.split(up_to_ending(shown))
  found.retain(attempt => not is_idle(attempt))

  var all_jumps = List<Jump>(), wanders = List<Wander>()
  for attempt in found {
    own_jumps = jumps.find(attempt, level)
    wanders.append(wandering.wanders(attempt, own_jumps))
    all_jumps.append(own_jumps)
  }

  ending = attempts.ending_of(shown)
  Session {
    name,
    ending,
    cut_off_by: if ending is :cut_off and shown.size < kept.size { limit } else { none },
    last_point: if found.last() is some(last) { last.last_point() } else { level.start },
    warnings: warnings_for(log, kept, level),
    jumps: all_jumps,
    wanders,
    attempts: found,
  }
}

// Play after the limit is never drawn or counted.
pub proof fn nothing_is_late(name: Str, log: Log, level: Level, limit: Seconds) {
  spec kept = restarts.leave_out_moves(log.events)
  spec session = Session.new(name, log, level, limit)

  // Each position is one of the log's from within the limit, and so is what ended its attempt.
  claim every attempt in session.attempts {
    end = attempt.first_event + attempt.path.size
    end <= kept.size
      and (attempt.outcome == :cut_off
        or (end < kept.size and time_limit.is_within(limit, log.start, kept, end)))
      and every at in attempt.first_event..end {
        kept[at] == :position(attempt.path[at - attempt.first_event])
          and time_limit.is_within(limit, log.start, kept, at)
      }
  }

  claim (session.ending != :cut_off) == ends_within(limit, log.start, kept)

  spec played = up_to_ending(time_limit.up_to(limit, log.start, kept))
  spec all = attempts.split(played)
  prove session.attempts == all.filter(attempt => sets_out(attempt))
  prove every attempt in all { attempts.is_logged(attempt, played) }
  prove every attempt in session.attempts { all.has(attempt) }
  prove every attempt in session.attempts { attempts.is_logged(attempt, played) }
}

// A session that ends within the limit is just as it is with none, and no log's warnings change.
pub proof fn only_late_play_is_lost(name: Str, log: Log, level: Level, limit: Seconds) {
  spec limited = Session.new(name, log, level, limit)
  spec whole = Session.new(name, log, level, none)
  claim if ends_within(limit, log.start, restarts.leave_out_moves(log.events)) { limited == whole }
  claim limited.warnings == whole.warnings
}

// Whether there's a finish or a quit before anything that's after the limit.
spec fn ends_within(limit: Seconds, start: Milliseconds, events: [Event]) -> Bool {
  any end in 0..events.size {
    events[end] is :finish(_) | :quit(_)
      and every at in 0..=end { time_limit.is_within(limit, start, events, at) }
  }
}

fn up_to_ending(events: [Event]) -> [Event] { events[..played_size(events)] }

// Returns how many events there are up to and including the session's ending.
fn played_size(events: [Event]) -> Size {
  claim result <= events.size
  claim every at in 0..result - 1 { events[at] is not :finish(_) | :quit(_) }
  claim result == events.size or (result > 0 and events[result - 1] is :finish(_) | :quit(_))

  if attempts.find_ending(events) is some(at) { at + 1 } else { events.size }
}

// Pressing restart twice, or quitting from the respawn point, isn't another try at the level.
fn is_idle(attempt: Attempt) -> Bool {
  claim result == not sets_out(attempt)

  attempt.extent.width() <= idle_distance and attempt.outcome is :restarted | :quit | :cut_off
}

// Whether an attempt dies, finishes, or has two positions that are more than a tile apart across.
spec fn sets_out(attempt: Attempt) -> Bool {
  attempt.outcome is :died | :finished or any left in attempt.path {
    any right in attempt.path { right.point.x - left.point.x > 1000 }
  }
}

fn warnings_for(log: Log, kept: [Event], level: Level) -> List<Warning> {
  Warning.all.filter(warning => applies(warning, log, kept, level))
}

fn applies(warning: Warning, log: Log, kept: [Event], level: Level) -> Bool {
  match warning {
    :torn_line => log.is_torn
    :play_after_ending => log.events[played_size(log.events)..].any(event => event is :position(_))
    :missing_restart => acts_while_dead(up_to_ending(kept)) or has_play_after_death(kept)
    :placeless_death => has_placeless_death(up_to_ending(kept))
    :off_the_map => is_mostly_off_the_map(up_to_ending(kept), level)
  }
}

// A tester who's dead can't finish, or die again.
fn acts_while_dead(events: [Event]) -> Bool {
  var is_dead = false
  for event in events {
    if is_dead and event is :death(_) | :finish(_) { return true }
    if event is :death(_) { is_dead = true }
    if event is :restart(_) { is_dead = false }
  }

  false
}

fn has_play_after_death(events: [Event]) -> Bool {
  for at in 1..played_size(events) {
    if events[at] is :death(time) and events[at - 1] is :position(last) {
      if plays_on(Sample { time, point: last.point }, events[at + 1..]) { return true }
    }
  }

  false
}

// Whether the events that follow a death can't be a falling body.
fn plays_on(death: Sample, rest: [Event]) -> Bool {
  // A position just before a restart may be the respawn, even if the session ends between them.
  next_restart = rest.first_where(event => event is :restart(_))
  for event in rest {
    :position(sample) = event else break
    if next_restart is some(:restart(line))
        and line.old_time - sample.time <= restarts.max_lag_milliseconds {
      break
    }

    is_late = sample.time - death.time > max_fall_milliseconds
    is_far = (sample.point.x - death.point.x).abs() >= least_play_distance
    if is_late and is_far { return true }
  }

  false
}

// A death's own x and y are a position before it, so a death that has a place never comes first.
fn has_placeless_death(events: [Event]) -> Bool {
  for at, event in events {
    if event is :death(_) and (at == 0 or events[at - 1] is :restart(_)) { return true }
  }

  false
}

fn is_mostly_off_the_map(events: [Event], level: Level) -> Bool {
  on_map = events.count(event => event is :position(sample) and level.has(sample.point))
  events.count(event => event is :position(_)) > 2 * on_map
}

pub fn Session.death_count(self) -> Size { @attempts.count(attempt => attempt.outcome is :died) }

pub fn Session.furthest(self) -> Int {
  @attempts.map(attempt => attempt.extent.right).max() else @last_point.x
}

pub fn Session.play_time(self) -> Duration {
  var total = 0s
  for attempt in @attempts { total += attempt.duration() }
  total
}

pub data EndingCounts { finished: Size, quit: Size, cut_off: Size }

pub fn count_endings(sessions: [Session]) -> EndingCounts {
  // Every session is counted once.
  claim result.finished + result.quit + result.cut_off == sessions.size
  claim result.finished == sessions.count(session => session.ending == :finished)
  claim result.quit == sessions.count(session => session.ending == :quit)

  EndingCounts {
    finished: sessions.count(session => session.ending is :finished),
    quit: sessions.count(session => session.ending is :quit),
    cut_off: sessions.count(session => session.ending is :cut_off),
  }
}
