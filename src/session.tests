import ./scripts { flat_level, flat_session_from_script }

test "a session adds up its attempts" {
  session = flat_session_from_script("1 5 9 death restart 1 7 restart 1 30 60 finish")
  expect session.attempts.size == 3 and session.death_count() == 1
  expect session.play_time() == 5s and session.ending == :finished and session.warnings.is_empty()
}

test "quitting from the respawn point is quitting where the tester died" {
  session = flat_session_from_script("1 9 death restart 1 2 1 quit")
  expect session.attempts.size == 1 and session.ending == :quit
  expect session.last_point.x == 9 * tile
}

test "standing still is only an attempt if it ends in a death" {
  expect flat_session_from_script("1 1 restart 1 restart 1").attempts.is_empty()
  expect flat_session_from_script("1 1 death").attempts.size == 1
}

test "a tester who never moved was last seen at the start" {
  expect flat_session_from_script(each("", "quit")).last_point == flat_level().start
}
