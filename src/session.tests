import ./scripts { flat_level, flat_session_from_script, wide_session_from_lines }

test "a session adds up its attempts" {
  session = flat_session_from_script("1 5 9 death restart 1 7 restart 1 30 60 finish")
  expect session.attempts.size == 3 and session.death_count() == 1
  expect session.play_time() == 5s and session.ending == :finished and session.warnings.is_empty()
}

test "quitting from the respawn point is quitting where the tester died" {
  session = flat_session_from_script("1 9 death restart 1 2 1 quit")
  expect session.attempts.size == 1 and session.ending == :quit
  expect session.last_point.x == 9 * tile
}

test "standing still is only an attempt if it ends in a death" {
  expect flat_session_from_script("1 1 restart 1 restart 1").attempts.is_empty()
  expect flat_session_from_script("1 1 death").attempts.size == 1
}

test "a tester who never moved was last seen at the start" {
  expect flat_session_from_script(each("", "quit")).last_point == flat_level().start
}

test "play after the ending is left out, with a warning" {
  session = flat_session_from_script("1 60 finish restart 1 9 death quit")
  expect session.attempts.size == 1 and session.warnings == [:play_after_ending]
  expect flat_session_from_script("1 60 finish quit").warnings.is_empty()
}

test "a log that's probably wrong gets a warning" {
  expect flat_session_from_script("1 9 death 1 9 {each("death", "finish")}").warnings
    == [:missing_restart]
  expect flat_session_from_script("16 160 320").warnings == [:off_the_map]
  torn = Session.new("ann", Log { events: [], is_torn: true }, flat_level())
  expect torn.warnings == [:torn_line] and torn.ending == :cut_off
}

test "sessions are counted by their endings" {
  sessions = ["finish", "quit", "1 death quit", "", "1", "1 death"].map(
    script => flat_session_from_script(script)
  )
  expect count_endings(sessions) == EndingCounts { finished: 1, quit: 2, cut_off: 3 }
}

const death_at_9 = "0,pos,1.5,8.5 / 1,death,9,8.5"

test "play after a death with no restart is left out, with a warning" {
  session = wide_session_from_lines(
    "{death_at_9} / 2,pos,1.5,8.5 / 10,pos,40,8.5 / 20,pos,70,8.5 / 20,quit"
  )
  expect session.warnings.map(warning => warning.message)
    == ["play after a death was left out, as no restart was logged"]
  expect session.attempts.size == 1 and session.death_count() == 1
  expect session.ending == :quit and session.last_point.x == 9 * tile
}

test "play is told from a falling body by its time, its distance and the next restart" {
  play = each("6.1,pos,13,8.5 / 7,quit", "6.1,pos,13,8.5 / 8.2,restart / 9,quit")
  expect wide_session_from_lines("{death_at_9} / {play}").warnings == [:missing_restart]
  fall = each(
    "6,pos,13,8.5 / 7,quit",
    "30,pos,12.9,60 / 31,quit",
    "6.1,pos,13,8.5 / 8.1,restart / 9,quit",
  )
  expect wide_session_from_lines("{death_at_9} / {fall}").warnings.is_empty()
}

test "a position that's dropped at the instant of a restart gives a death no place" {
  session = wide_session_from_lines("{death_at_9} / 2,restart / 2,pos,9,8.5 / 3,death")
  expect session.death_count() == 1 and session.warnings == [:placeless_death]
}

test "a respawn isn't play after a death, though the session ends before its restart is logged" {
  before = "{death_at_9} / 8,pos,1.5,8.5 / 8,quit"
  expect wide_session_from_lines("{before} / 10,restart").warnings.is_empty()
  expect wide_session_from_lines("{before} / 10.001,restart").warnings == [:missing_restart]
}
