import random
import ./jump_model { Fate, Leap }
import ./scripts {
  gap_level, gap_session_from_route, scrambler, session_from_route, third_time_lucky,
}

table fate_of(outcome: JumpOutcome) -> Fate {
  :missed(_) => :missed
  :got_past  => :got_past
  :unsettled => :unsettled
}

// Returns how each jump from the first platform went.
fn fates(route: Str, level: Level = gap_level()) -> List<Fate> {
  session_from_route(route, level).jumps
    .filter(jump => jump.ledge.last == 29)
    .map(jump => fate_of(jump.outcome))
}

test "a jump that falls short is missed if the tester is later on its ledge again" {
  expect fates(third_time_lucky) == [:missed, :missed, :got_past]
  expect fates("START / MISS / 28,4.5 / 32,8.5") == [:missed, :unsettled]
}

test "a jump runs from the last position on a ledge to the next on any" {
  [jump] = gap_session_from_route("27,4.5 / 29,4.5 / 31,2 / 35,4.5 / 36,4.5").jumps
    else panic("there's one")
  expect jump.start == 1 and jump.path.map(sample => sample.point.x / tile) == [29, 31, 35]
}

test "a hop, or a fall that doesn't end right of the ledge, isn't a jump" {
  expect fates("START / 28,4.5 / 31,3 / {each("29,4.5", "29.9,8.5", "24,8.5", "29.9,7")}") == []
  expect fates("START / 28,4.5 / {each("30,8.5", "30,7")}") == [:unsettled]
}

test "a jump that falls short or never lands gets past by a finish, or by going over 10 tiles on" {
  fall = "START / 28,4.5 / 32,{each(8.5, 7.0)}"
  expect fates("{fall} / {each("finish", "40.1,7", "40.1,7 / 38,7 / death")}") == [:got_past]
  expect fates("{fall} / {each("death", "40,7 / quit", "40,7")}") == [:unsettled]
}

test "a fall is missed even if the tester went far on before coming back" {
  expect fates("START / 28,4.5 / 32,8.5 / 60,8.5 / 28,4.5 / finish") == [:missed]
}

test "having been far on before a jump doesn't get it past" {
  expect fates("START / 60,8.5 / 28,4.5 / 32,8.5") == [:unsettled]
}

test "a jump only falls short if it lands two rows below a target" {
  (x, row) = each((38, 5), (34, 1), (34, 7))
  expect fates(third_time_lucky, gap_level(x, row)) == [:missed, :missed, :got_past]
  (far_x, far_row) = each((39, 5), (34, 0), (34, 8))
  expect fates(third_time_lucky, gap_level(far_x, far_row)) == [:got_past, :got_past, :got_past]
}

test "a restart isn't a return to a ledge, whichever side of its move it's logged on" {
  put_back = each("restart", "death / restart", "death / 26.5,4.5 / restart")
  expect fates("START / 26.5,4.5 / 32,8.5 / {put_back} / 26.5,4.5 / MAKE / END")
    == [:unsettled, :got_past]

  late = each("26.5,4.5 / restart", "restart / 32,8.5")
  route = "START / 26.5,4.5 / 32,8.5 / {late} / 26.5,4.5 / MAKE"
  session = session_from_route(route, gap_level(), seconds_apart: 1)
  expect session.jumps.map(jump => jump.outcome) == [:unsettled, :got_past]
}

test "a restart isn't a jump" {
  expect fates("START / 28,4.5 / {each("restart", "death / restart")} / 35,4.5 / END") == []
}

test "an idle attempt is left out with its jumps" {
  falls = "29,4.5 / 30,8.5 / ".repeat(3) + "29,4.5"
  expect fates(falls) == [] and fates("START / {falls}") == [:missed, :missed, :missed]
}

test "the jumps agree with a plain model, in any level" (seed: u64) {
  var rng = random.new(seed)
  for _ in 0..10 {
    (level, session) = scrambler(edit rng)
    expected = session.attempts.flat_map(attempt => {
      jump_model.leaps_in(
        attempt.path.map(sample => sample.point),
        attempt.outcome is :finished,
        level,
      )
    })

    expect expected == session.jumps.map(jump => Leap {
      ledge: jump.ledge,
      points: jump.path.map(sample => sample.point),
      fate: fate_of(jump.outcome),
      start: jump.start,
      back_at: if jump.outcome is :missed(at) { at } else { none },
    })
  }
}

test "the made-up levels have plenty of each outcome" {
  var rng = random.new(1)
  found = List.filled_by(300, _ => scrambler(edit rng).1).flat_map(session => session.jumps)
  for fate in Fate.all {
    expect found.count(jump => fate_of(jump.outcome) == fate) >= 20
  }
}
