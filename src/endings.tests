import ./scripts { flat_session_from_script }

test "sessions are counted by their endings" {
  sessions = ["finish", "quit", "1 death quit", "", "1", "1 death"].map(
    script => flat_session_from_script(script)
  )
  expect count(sessions) == EndingCounts { finished: 1, quit: 2, cut_off: 3 }
}
