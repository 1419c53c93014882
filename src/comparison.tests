import ./games
import ./geometry { tile }
import ./scripts { flat_level, flat_session_from_script, gap_level }

const pit = Place.spot(Span { left: 10 * tile, right: 12 * tile })

test "attempts that didn't come to a spot aren't tries at it" {
  session = flat_session_from_script(
    "1 5 death restart 1 11 death restart 1 5 death restart 1 30 death restart 1 60 finish"
  )
  expect pit.history(session, flat_level()) == History { first: 1, success: 3, tries: 2 }
}

test "a first attempt can be the success" {
  expect pit.history(flat_session_from_script("1 30"), flat_level())
    == History { first: 0, success: 0, tries: 1 }
}

test "a tester may never get past, or never get there" {
  expect pit.history(flat_session_from_script("1 11 death restart 1 12 quit"), flat_level())
    == History { first: 0, success: none, tries: 2 }
  expect pit.history(flat_session_from_script("1 9 quit"), flat_level()) is none
}

test "dying just past a spot, or coming back from short of a checkpoint to die in it, isn't a success" {
  expect pit.verdicts(flat_session_from_script(each("1 14 death", "1 19 11 death")), flat_level())
    == [:failed]
  expect pit.verdicts(flat_session_from_script("1 15 death"), flat_level()) == [:passed]
  expect pit.verdicts(flat_session_from_script("1 11"), flat_level()) == [:unknown]
}

test "clearing any section that closes beyond a spot gets past it, but beginning there doesn't" {
  cleared =
    flat_session_from_script(each("1 30 11 death", "1 20 11 quit", "1 20 11", "20 40 11 death"))
  expect pit.verdicts(cleared, flat_level()) == [:passed]
  began_there = flat_session_from_script(each("20 11 death", "18 30 11 death"))
  expect pit.verdicts(began_there, flat_level()) == [:failed]
}

test "a checkpoint that's in a spot isn't beyond it" {
  (right, verdict) = each((20 * tile - 1, Verdict.passed), (20 * tile, Verdict.failed))
  place = Place.spot(Span { left: 17 * tile, right })
  expect place.verdicts(flat_session_from_script("1 21 18 death"), flat_level()) == [verdict]
}

test "a section's success is the attempt that reached the next checkpoint" {
  middle = Place.section(Section { entry: 20 * tile, exit: 40 * tile })
  session =
    flat_session_from_script("1 5 death restart 1 25 death restart 20 39 death restart 20 41 death")
  expect middle.history(session, flat_level()) == History { first: 1, success: 3, tries: 3 }
}

test "the time at a place includes trips out of it and back" {
  span = Span { left: 10 * tile, right: 20 * tile }
  expect time_within(flat_session_from_script("1 10 5 15 25 30").attempts[0], span) == 3s
  expect time_within(flat_session_from_script("1 10 15 death").attempts[0], span) == 1s
  expect time_within(flat_session_from_script(each("1 5", "1 30", "25 30")).attempts[0], span) == 0s
}

test "only a spot's time includes two tiles on each side" {
  attempt = flat_session_from_script("1 17 18 20 40 42 43 45").attempts[0]
  section = Place.section(Section { entry: 20 * tile, exit: 40 * tile })
  expect section.time_to_cross(attempt, flat_level()) == 2s
  expect Place.spot(section.span(flat_level())).time_to_cross(attempt, flat_level()) == 4s
}

test "an attempt is judged at any spot by what was really played" (seed: u64) {
  [tester] = games.made_up_testers(seed, 1) else panic("there's one")
  session = games.gap_session_from_csv(tester.log)
  level = gap_level()
  width = each(0, 6 * tile)
  for column in 0..80 {
    place = Place.spot(Span { left: column * tile - width, right: column * tile })
    expect place.verdicts(session, level) == tester.plays.map(play => games.verdict_on(play, place))
  }
}
