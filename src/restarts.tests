import ./camera { Pane, Viewport }
import ./attempts { Outcome }
import ./geometry { tile }
import ./level_map
import ./playtest { Playtest }
import ./scripts { session_from_log, wide_level }
import ./session { Session }

fn playtest_of(session: Session) -> Playtest { Playtest.new("wide", wide_level(), [session]) }

fn rates(session: Session) -> List<Text> {
  playtest_of(session).sections.map(report => "{report.tally.failed} of {report.tally.judged()}")
}

fn paths(session: Session) -> List<Text> {
  session.attempts.map(
    attempt => "{attempt.path.map(sample => F64(sample.point.x) / 1000.0)} {attempt.outcome.name}"
  )
}

// Returns the map's rows, with one character for each tile.
fn drawn(session: Session) -> List<List<Char>> {
  view = Viewport {
    pane: Pane { columns: 80, rows: 10 },
    left: 0,
    top: 0,
    column_width: tile,
    row_height: tile,
  }

  frame = level_map.draw(wide_level(), [session], view, has_color: false)
  frame.text().lines().map(line => line.char_list())
}

fn is_blank(rows: [List<Char>]) -> Bool { rows.all(row => row.all(char => char == ' ')) }

test "the old position just after a restart isn't travel" {
  session = session_from_log(
    "0,pos,1.5,8.5 / 6,pos,60,8.5 / 6.05,restart / 6.07,pos,60,8.5 / 6.09,pos,1.5,2.5 / "
      + "7,pos,10,2.5 / 7.1,quit"
  )
  expect rates(session) == ["1 of 2", "0 of 1", "1 of 1"]
  expect is_blank(drawn(session)[3..8])
}

test "the new position just before a restart isn't travel or backtracking" {
  session = session_from_log(
    "0,pos,1.5,8.5 / 4,pos,40,8.5 / 5,pos,34,8.5 / 9,pos,40,8.5 / 9.02,pos,20.5,2.5 / "
      + "9.04,restart / 9.1,pos,20.5,2.5 / 16,pos,78.5,2.5 / 16,finish"
  )
  expect session.attempts.size == 2 and session.wanders.is_empty()
  expect playtest_of(session).spots.is_empty()
  expect drawn(session)[8][40] == 'r' and is_blank(drawn(session)[3..8])
  expect rates(session) == ["0 of 1", "1 of 2", "0 of 1"]
}

test "a body that falls on during a fade isn't an attempt" {
  session = session_from_log(
    "0,pos,1.5,8.5 / 4,death,40,9.5 / 4,restart / 4.5,pos,40,12 / 5,pos,40,15 / "
      + "5.1,pos,20.5,8.5 / 8,quit"
  )
  expect session.attempts.size == 1 and rates(session)[1] == "1 of 1"
  [spot] = playtest_of(session).spots else panic("there should be one spot")
  expect spot.trouble == :quitting(1) and spot.middle.x == 40 * tile
}

test "a death that's logged after the move is marked where the tester was" {
  session = session_from_log(
    "0,pos,1.5,8.5 / 4,pos,40,8.5 / 4.1,death,20.5,8.5 / 4.1,restart / 4.2,pos,20.5,8.5 / "
      + "7,pos,30,8.5"
  )
  expect paths(session) == ["[1.5, 40] died", "[20.5, 30] cut_off"]
  expect drawn(session)[8][40] == '×'
  expect rates(session)[1] == "1 of 1" and playtest_of(session).sections[1].tally.unknown == 1
}

test "a step near two restarts belongs to the nearer" {
  session = session_from_log(
    "0,pos,1.5,8.5 / 4,death,40,8.5 / 4,restart / 4.02,pos,40,8.5 / 4.04,pos,20.5,8.5 / "
      + "4.8,death,26,8.5 / 4.9,restart"
  )
  expect paths(session) == ["[1.5, 40] died", "[20.5, 26] died"]
}

fn moved_at(time: Str) -> Session {
  session_from_log(
    "0,pos,1.5,8.5 / 6,pos,60,8.5 / 7,restart / 8.9,pos,60,8.5 / {time},pos,1.5,8.5 / "
      + "12,pos,10,8.5 / 12,quit"
  )
}

test "a move may be exactly two seconds from its restart, and no more" {
  expect rates(moved_at("9")) == ["1 of 2", "0 of 1", "1 of 1"]
  expect rates(moved_at(each("9.001", "9.1"))) == ["0 of 1", "0 of 1", "2 of 2"]
}

test "a move is found across a clock that's set back" {
  session = session_from_log(
    "50,pos,1.5,8.5 / 56,pos,60,8.5 / 56.02,pos,1.5,8.5 / 0,restart / 0.1,pos,1.5,8.5 / "
      + "3,pos,10,8.5 / 3,quit"
  )
  expect paths(session) == ["[1.5, 60] restarted", "[1.5, 10] quit"]
  expect drawn(session)[8][60] == 'r'
}

test "a run to the left in short steps isn't a move" {
  session = session_from_log(
    "0,pos,1.5,8.5 / 4,death,40,8.5 / 5,restart / 5.1,pos,20.5,8.5 / 5.3,pos,18,8.5 / "
      + "5.5,pos,15.5,8.5 / 6,death,13,8.5"
  )
  expect paths(session) == ["[1.5, 40] died", "[20.5, 18, 15.5, 13] died"]
  expect rates(session)[1] == "2 of 2"
}

// A game that logs ten frames a second, and may be up to two seconds out with each restart's line.
type Game { lines: List<Text> = [], frame: Int = 0 }

type Frames = Int where 0 <= it <= 19
type Timing = line_first(Frames) | move_first(Frames)
type ClockReset = not_reset | at_line | after_line
type Stride = Int where -3 <= it <= 9

// What a tester really did in one attempt, and how the game logged the restart after it.
data Play {
  strides: List<Stride>,
  dies: Bool,
  timing: Timing,
  clock: ClockReset,
  respawns_at_checkpoint: Bool,
}

fn Game.log(edit self, line: Str) {
  @frame += 1
  @lines.push("{@frame / 10}.{@frame % 10},{line}")
}

fn Game.stand(edit self, x: Int, frames: Int) {
  for _ in 0..frames { @log("pos,{x},8.5") }
}

fn Game.put_back(edit self, play: Play, from: Int, to: Int) {
  if play.timing is :move_first(frames) { @stand(to, frames) }
  if play.dies {
    @log("death")
    @frame -= 1
  }

  if play.clock is :at_line { @frame = 0 }
  @log("restart")
  if play.clock is :after_line { @frame = 0 }
  if play.timing is :line_first(frames) { @stand(from, frames) }
}

test "the attempts are what the tester played, however the game times its restarts" (
  plays: List<Play>,
) {
  var game = Game {}, played = List<(List<Int>, Outcome)>(), spawn = 1
  for play in plays {
    // The tester gets their bearings, moves about, and ends up well past either respawn point.
    var route = List.filled(21, spawn)
    for stride in play.strides { route.push(route[route.size - 1] + stride) }
    end = max(route[route.size - 1], 30)
    route.push(end)

    for x in route { game.stand(x, 1) }
    played.push((route, if play.dies { :died } else { :restarted }))
    spawn = if play.respawns_at_checkpoint { 20 } else { 1 }
    game.put_back(play, end, spawn)
  }

  game.stand(spawn, 1)
  game.log("quit")
  found = session_from_log(game.lines.join(" / ")).attempts
  expect found.map(attempt => (attempt.path.map(sample => sample.point.x / tile), attempt.outcome))
    == played
  expect found.all(attempt => attempt.duration() == 100ms * (attempt.path.size - 1))
}
