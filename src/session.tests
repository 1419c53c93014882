import ./scripts { flat_level, session_of }

test "a session adds up its attempts" {
  session = session_of("1 5 9 death restart 1 7 restart 1 30 60 finish")
  expect session.attempts.size == 3 and session.death_count() == 1
  expect session.play_time() == 5s and session.ending == :finished and session.warnings.is_empty()
}

test "quitting from the respawn point is quitting where the tester died" {
  session = session_of("1 9 death restart 1 2 1 quit")
  expect session.attempts.size == 1 and session.ending == :quit
  expect session.last_point.x == 9 * tile
}

test "standing still is only an attempt if it ends in a death" {
  expect session_of("1 1 restart 1 restart 1").attempts.is_empty()
  expect session_of("1 1 death").attempts.size == 1
}

test "a tester who never moved was last seen at the start" {
  expect session_of(each("", "quit")).last_point == flat_level().start
}

test "play after the ending is left out, with a warning" {
  session = session_of("1 60 finish restart 1 9 death quit")
  expect session.attempts.size == 1 and session.warnings == [:play_after_ending]
  expect session_of("1 60 finish quit").warnings.is_empty()
}

test "a log that's probably wrong gets a warning" {
  expect session_of("1 9 death 1 9 {each("death", "finish")}").warnings == [:missing_restart]
  expect session_of("16 160 320").warnings == [:off_the_map]
  torn = Session.new("ann", Log { events: [], is_torn: true }, flat_level())
  expect torn.warnings == [:torn_line] and torn.ending == :cut_off
}

test "sessions are counted by their endings" {
  sessions =
    ["finish", "quit", "1 death quit", "", "1", "1 death"].map(script => session_of(script))
  expect count_endings(sessions) == EndingCounts { finished: 1, quit: 2, cut_off: 3 }
}
