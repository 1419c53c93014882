// Short ways to write a playtest in a test. A session is written in one of three ways:
// - A script, such as "1 5 death restart 1 9 finish", has events a second apart. A number is a
//   position, in tiles from the left.
// - Lines, such as "0,pos,1,8 / 4,quit", are a log's own, with no header and " / " between them.
// - A route, such as "START / MISS / 28,4.5 / quit", has no times, and "x,y" is a position. The
//   words in capitals are for the gap level.
//
// A helper's name says which of those it takes, and begins with its level unless it's given one.
import random { Rng }
import ./game_clock { Restart }
import ./geometry { Point, tile }
import ./level { Level }
import ./log { Event, Log, Sample }
import ./playtest { Playtest }
import ./session { Session }
import ./time_limit { Seconds }

// A flat level that starts at 1, has checkpoints at 20 and 40, and finishes at 60.
pub fn flat_level() -> Level {
  gap = ".".repeat(18)
  Level.read("\n.S{gap}C.{gap}C.{gap}F...\n{"#".repeat(64)}") catch _ { panic("it's a valid map") }
}

pub fn flat_session_from_script(script: Str, name: Str = "ann") -> Session {
  Session.new(name, Log { events: events_from_script(script) }, flat_level())
}

pub fn events_from_script(script: Str) -> List<Event> {
  var events = List<Event>()
  for word in script.words() {
    events.push(match word {
      "death" => :death(events.size * 1000)
      "restart" => restart(events.size)
      "finish" => :finish(events.size * 1000)
      "quit" => :quit(events.size * 1000)
      else => position(events.size, word.to_int() else panic("{word} isn't a step"))
    })
  }

  events
}

fn position(second: Size, column: Int) -> Event {
  :position(Sample { time: second * 1000, point: Point { x: column * tile, y: 1500 } })
}

fn restart(second: Size) -> Event {
  :restart(Restart { old_time: second * 1000, new_time: second * 1000 })
}

// A plain model of what's left of one attempt in a script. Its events are a second apart, so only
// a step that's right next to a restart is within two seconds of it.
pub fn without_moves(columns: [Int], follows_restart: Bool, ends_in_restart: Bool) -> List<Int> {
  var kept = copy columns
  if follows_restart and kept is [from, to, ..] and from - to >= 4 { kept.remove(0) }
  if ends_in_restart and kept.last_items(2) is [from, to] and from - to >= 4 { _ = kept.pop() }
  kept
}

// The testers are named t1, t2 and so on.
pub fn flat_playtest_from_scripts(scripts: [Str]) -> Playtest {
  sessions = List.filled_by(scripts.size, i => flat_session_from_script(scripts[i], "t{i + 1}"))
  Playtest.new("flat", flat_level(), sessions)
}

// A level 80 tiles wide and 10 high, that starts at 1, has checkpoints at 20 and 50, and finishes
// at 78.
pub fn wide_level() -> Level { wide_level_with([]) }

// The wide level, with a platform at x 26–29 in row 5, and one of six tiles that begins at x.
pub fn gap_level(x: Int = 34, row: Int = 5) -> Level { wide_level_with([(26, 5, 4), (x, row, 6)]) }

// Each platform is its first column, its row and its length.
fn wide_level_with(platforms: [(Int, Int, Int)]) -> Level {
  flags = ".S{".".repeat(18)}C{".".repeat(29)}C{".".repeat(27)}F."
  var rows = List.filled(8, ".".repeat(80)) + [flags, "#".repeat(80)]
  for (x, row, length) in platforms {
    rows[row] = "{rows[row][..x]}{"=".repeat(length)}{rows[row][x + length..]}"
  }

  Level.read(rows.join("\n")) catch _ { panic("it's a valid map") }
}

pub fn session_from_lines(
  lines: Str,
  level: Level,
  name: Str = "ann",
  limit: Seconds? = none,
) -> Session {
  found = log.read("time,event,x,y\n{lines.replace(" / ", "\n")}\n") catch bad {
    panic("line {bad.line}: {bad.reason}")
  }

  Session.new(name, found, level, limit)
}

pub fn wide_session_from_lines(lines: Str, limit: Seconds? = none) -> Session {
  session_from_lines(lines, wide_level(), limit: limit)
}

pub fn wide_playtest_from_lines(logs: [Str]) -> Playtest {
  Playtest.new("wide", wide_level(), logs.map(lines => wide_session_from_lines(lines)))
}

pub fn session_from_route(
  route: Str,
  level: Level,
  name: Str = "ann",
  seconds_apart: Int = 3,
) -> Session {
  steps = route
    .replace("START", "1.5,8.5")
    .replace("MISS", "28,4.5 / 32,8.5 / 24,8.5")
    .replace("MAKE", "29.5,4.5 / 35,4.5")
    .replace("END", "78.5,8.5 / finish")
  var lines = List<Text>()
  for step in steps.split_text(" / ") {
    lines.push("{lines.size * seconds_apart},{if step.has(',') { "pos," } else { "" }}{step}")
  }

  session_from_lines(lines.join(" / "), level, name)
}

pub fn gap_session_from_route(route: Str) -> Session { session_from_route(route, gap_level()) }

// The testers are named t1, t2 and so on.
pub fn playtest_from_routes(routes: [Str], level: Level) -> Playtest {
  sessions = List.filled_by(routes.size, i => session_from_route(routes[i], level, "t{i + 1}"))
  Playtest.new("gap", level, sessions)
}

pub fn gap_playtest_from_routes(routes: [Str]) -> Playtest {
  playtest_from_routes(routes, gap_level())
}

// Returns each attempt's columns and its outcome, as in "[1.5, 40] died".
pub fn paths(session: Session) -> List<Text> {
  session.attempts.map(
    attempt => "{attempt.path.map(sample => F64(sample.point.x) / 1000.0)} {attempt.outcome.name}"
  )
}

pub const third_time_lucky = "START / MISS / MISS / MAKE / END"

// Makes up a small level that's full of ledges, and a tester who goes to and fro among a few places
// in and around it. They're on half tiles or a little lower, so that many are just at the limit of
// a rule.
pub fn scrambler(edit rng: Rng) -> (Level, Session) {
  var map = "S.##..=.F"
  for _ in 0..9 {
    map.add("\n")
    for _ in 0..10 {
      map.add([".", ".", ".", "^", "#", "="][rng.below(6)].repeat(1 + rng.below(4)))
    }
  }

  level = Level.read(map) catch _ { panic("it's a valid map") }
  places: List<Text> = List.filled_by(12, _ => {
    depth = [0.0, 0.0, 0.0, 0.001, 0.25, 0.251][rng.below(6)]
    "{F64(rng.below(56) - 2) / 2.0},{F64(rng.below(24) - 3) / 2.0 + depth}"
  })

  var steps = List<Text>()
  for _ in 0..60 {
    steps.push(if rng.chance(0.04) { "restart" } else { places[rng.below(places.size)] })
  }

  steps.push(["finish", "quit", "death", "0,0"][rng.below(4)])
  session = session_from_route(steps.join(" / "), level)
  (level, session)
}
