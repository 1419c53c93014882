// What the limit of `--first` does to a session, and all that it leaves alone.
part of session

// Play after the limit is never drawn or counted.
pub proof fn nothing_is_late(name: Str, log: Log, level: Level, limit: Seconds) {
  spec moveless = restarts.leave_out_moves(log.events)
  spec session = Session.new(name, log, level, limit)

  // Each position is one of the log's from within the limit, and so is what ended its attempt.
  claim every attempt in session.attempts {
    end = attempt.first_event + attempt.path.size
    end <= moveless.size
      and (attempt.outcome == :cut_off
        or (end < moveless.size and time_limit.is_within(limit, log.start, moveless, end)))
      and every at in attempt.first_event..end {
        moveless[at] == :position(attempt.path[at - attempt.first_event])
          and time_limit.is_within(limit, log.start, moveless, at)
      }
  }

  claim (session.ending != :cut_off) == ends_within(limit, log.start, moveless)

  spec played = up_to_ending(time_limit.up_to(limit, log.start, moveless))
  spec all = attempts.split(played)
  prove session.attempts == all.filter(attempt => sets_out(attempt))
  prove every attempt in all { attempts.is_logged(attempt, played) }
  prove every attempt in session.attempts { all.has(attempt) }
  prove every attempt in session.attempts { attempts.is_logged(attempt, played) }
}

// A session that ends within the limit is just as it is with none, and no log's warnings change.
pub proof fn only_late_play_is_lost(name: Str, log: Log, level: Level, limit: Seconds) {
  spec limited = Session.new(name, log, level, limit)
  spec whole = Session.new(name, log, level, none)
  claim if ends_within(limit, log.start, restarts.leave_out_moves(log.events)) { limited == whole }
  claim limited.warnings == whole.warnings
}

// Whether there's a finish or a quit before anything that's after the limit.
spec fn ends_within(limit: Seconds, start: Milliseconds, events: [Event]) -> Bool {
  any end in 0..events.size {
    events[end] is :finish(_) | :quit(_)
      and every at in 0..=end { time_limit.is_within(limit, start, events, at) }
  }
}

// The lemma behind Session.new's claim that only a limit changes a log's ending.
proof fn positions_end_nothing(moveless: [Event], events: [Event]) {
  require restarts.without_positions(moveless) == restarts.without_positions(events)
  claim attempts.ending_of(moveless) == attempts.ending_of(events)
}
