// One tester's time with the level.
part proofs/session

import ./attempts { Attempt, Ending, Outcome, up_to_ending }
import ./game_clock { Milliseconds }
import ./geometry { Point, tile }
import ./jumps { Jump }
import ./level { Level }
import ./log { Event, Log }
import ./restarts
import ./time_limit { Seconds }
import ./wandering { Wander }
import ./warnings { Warning }

// How far a tester can shuffle sideways after a respawn without having set out.
const idle_distance = 1 * tile

// Only Session.new can make one, so its claims are true of every session that's shown.
pub type Session {
  pub readonly name: Text,
  pub readonly attempts: List<Attempt>,
  pub readonly jumps: List<Jump>,
  pub readonly wanders: List<Wander>,
  pub readonly ending: Ending,
  // The limit, if that's what cut the session off, and not the end of its log.
  pub readonly cut_off_by: Seconds?,
  // Where the tester was last seen playing. If they quit just after a death, it's where they died.
  pub readonly last_point: Point,
  pub readonly warnings: List<Warning>,
}
  claim if @attempts.last() is some(last) { @last_point == last.path[last.path.size - 1].point }

  // No attempt tells of another ending than its session's. So a crash is never drawn as a quit.
  claim every attempt in @attempts { agrees(attempt.outcome, @ending) }

spec fn agrees(outcome: Outcome, ending: Ending) -> Bool {
  match outcome {
    :died | :restarted => true
    :finished => ending == :finished
    :quit => ending == :quit
    :cut_off => ending == :cut_off
  }
}

pub fn Session.new(name: Str, log: Log, level: Level, limit: Seconds? = none) -> Session {
  spec moveless = restarts.leave_out_moves(log.events)
  spec counted = time_limit.up_to(limit, log.start, moveless)
  claim result.name == name and result.ending == attempts.ending_of(counted)

  // Only a limit changes the log's ending, and it can only cut the session off.
  claim result.ending == attempts.ending_of(log.events)
    or (limit is not none and result.ending == :cut_off)

  // The limit is named just if the session is cut off, and its log has something after the limit.
  spec goes_on = any at in 0..moveless.size {
    not time_limit.is_within(limit, log.start, moveless, at)
  }

  claim result.cut_off_by == if result.ending == :cut_off and goes_on { limit } else { none }

  // The attempts are all that are in the log up to its ending or the limit, less its moves and the
  // idle ones.
  claim result.attempts
    == attempts.split(up_to_ending(counted)).filter(attempt => sets_out(attempt))
  claim if result.attempts.is_empty() { result.last_point == level.start }
  claim result.jumps == result.attempts.flat_map(attempt => jumps.find(attempt, level))
  claim result.wanders
    == result.attempts.flat_map(attempt => wandering.wanders(attempt, jumps.find(attempt, level)))

  // The warnings go by the whole log.
  claim result.warnings == warnings.find(log, moveless, level)

  proof positions_end_nothing(moveless, log.events)

  // Moves are looked for in the whole log, since a restart's line may come after the ending or the
  // limit.
  moveless = restarts.leave_out_moves(log.events)
  counted = time_limit.up_to(limit, log.start, moveless)
  var found = attempts.split(up_to_ending(counted))
  found.retain(attempt => not is_idle(attempt))

  var all_jumps = List<Jump>(), wanders = List<Wander>()
  for attempt in found {
    own_jumps = jumps.find(attempt, level)
    wanders.append(wandering.wanders(attempt, own_jumps))
    all_jumps.append(own_jumps)
  }

  ending = attempts.ending_of(counted)
  Session {
    name,
    ending,
    cut_off_by: if ending is :cut_off and counted.size < moveless.size { limit } else { none },
    last_point: if found.last() is some(last) { last.last_point() } else { level.start },
    warnings: warnings.find(log, moveless, level),
    jumps: all_jumps,
    wanders,
    attempts: found,
  }
}

// Pressing restart twice, or quitting from the respawn point, isn't another try at the level.
fn is_idle(attempt: Attempt) -> Bool {
  claim result == not sets_out(attempt)

  attempt.extent.width() <= idle_distance and attempt.outcome is :restarted | :quit | :cut_off
}

// Whether an attempt dies, finishes, or has two positions that are more than a tile apart across.
spec fn sets_out(attempt: Attempt) -> Bool {
  attempt.outcome is :died | :finished or any left in attempt.path {
    any right in attempt.path { right.point.x - left.point.x > 1000 }
  }
}

pub fn Session.death_count(self) -> Size { @attempts.count(attempt => attempt.outcome is :died) }

pub fn Session.furthest(self) -> Int {
  @attempts.map(attempt => attempt.extent.right).max() else @last_point.x
}

pub fn Session.play_time(self) -> Duration {
  var total = 0s
  for attempt in @attempts { total += attempt.duration() }
  total
}
