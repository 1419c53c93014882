import random { Rng }
import ./app { App }
import ./erratic_logs { Choices, Line, csv_of, made_up_lines }
import ./games
import ./late_death_model
import ./lists
import ./playtest { Playtest }
import ./scripts { gap_level, paths, wide_session_from_lines }

test "a line exactly at the limit is within it, and no position is made up" {
  expect paths(wide_session_from_lines("7,pos,1,8 / 9,pos,9,8 / 12,death,30,8", 5))
    == ["[1, 9, 30] died"]
  expect paths(wide_session_from_lines("7,pos,1,8 / 9,pos,9,8 / 12.001,death,30,8", 5))
    == ["[1, 9] cut_off"]
}

test "a session is timed from its first line, even if that's left out" {
  first = each("100,restart", "100,death / 101,restart", "100,pos,1,8 / 100,restart")
  expect paths(wide_session_from_lines("{first} / 103,pos,1,8 / 105,pos,9,8 / 106,quit", 5))
    == ["[1, 9] cut_off"]
}

test "a session is timed from its first line, even if that's read after a late death" {
  lines = "100,restart / 100.2,death,1,8 / 103,pos,1,8 / 105,pos,9,8 / 105.1,quit"
  expect paths(wide_session_from_lines(lines, 5)) == ["[1] died", "[1, 9] cut_off"]
}

test "no time passes as a clock is set back" {
  back = each("0,restart", "10,restart", "10,restart / 0,restart", "10,restart / 10,pos,40,8")
  lines = "0,pos,1,8 / 10,death,40,8 / {back} / 0,pos,20,8 / 5,pos,30,8 / 6,quit"
  expect paths(wide_session_from_lines(lines, 15)) == ["[1, 40] died", "[20, 30] cut_off"]
}

test "a move isn't travel, though its restart is logged after the limit" {
  expect paths(wide_session_from_lines("0,pos,1,8 / 9,pos,60,8 / 10,pos,1,8 / 10.5,restart", 10))
    == ["[1, 60] cut_off"]
}

test "a falling body isn't an attempt, though its move is after the limit" {
  lines = "0,pos,1,8 / 9,death,40,8 / 9,restart / 9.5,pos,41,9 / 10,pos,43,9 / 10.5,pos,20,8"
  expect paths(wide_session_from_lines(lines, 10)) == ["[1, 40] died"]
}

test "an ending with no line break is timed like any other" {
  text = "time,event,x,y\n0,pos,1,8\n5,pos,9,8\n30,quit"
  expect games.gap_session_from_csv(text, 30).ending == :quit
  expect games.gap_session_from_csv(text, 29).ending == :cut_off
}

test "a torn line after the limit doesn't show that the log goes on, unless it's an ending" {
  text = "time,event,x,y\n0,pos,1,8\n5,pos,9,8\n30,"
  expect games.gap_session_from_csv("{text}pos,2", 29).cut_off_by is none
  expect games.gap_session_from_csv("{text}quit", 29).cut_off_by == 29
}

// A plain model of each line's time since the first, with its other cells.
fn timed_lines(text: Str) -> List<(Int, Text)> {
  var timed = List<(Int, Text)>(), elapsed = 0, before: Int? = none
  for line in text.lines()[1..] {
    (time, some(cells)) = line.cut(',') else panic("a line has an event")
    seconds = time.to_float() else panic("a line has a time")
    clock = (seconds * 1000.0).round().to_int() else panic("a time is small")
    elapsed += max(clock - (before else clock), 0)
    before = clock
    timed.push((elapsed, cells))
  }

  timed
}

// The clock often stands still, and often goes back at a restart.
const choices = Choices {
  kinds: [:pos, :pos, :pos, :death, :restart, :restart, :finish, :quit],
  pauses: [0, 0, 250, 750, 1000, 2000],
  places: [0],
  setbacks: List.filled_by(9, i => 1000 * (i + 1)),
  setback_chance: 0.4,
}

// Each line's x is its index, so that a position tells which line it came from.
fn numbered_lines(edit rng: Rng) -> List<Line> {
  lines = made_up_lines(edit rng, choices, 12)
  List.filled_by(lines.size, index => Line { ..lines[index], x: index })
}

test "what's within a limit agrees with a plain timing of the lines" (seed: u64) {
  var rng = random.new(seed)
  for _ in 0..20 {
    lines = numbered_lines(edit rng)
    (found, order) = (log.read(csv_of(lines)), late_death_model.as_read(lines))
    events = found.events
    for limit in 1..=12 {
      early = lines.count(line => line.elapsed <= limit * 1000)
      positions = events.count(event => event is :position(sample) and sample.point.x < early)
      others =
        order.count(((index, elapsed)) => elapsed <= limit * 1000 and lines[index].kind is not :pos)
      expect up_to(limit, found.start, events) == events[..positions + others]
    }
  }
}

test "at every limit, a session is the start of what was played, or all of it" (seed: u64) {
  [tester] = games.made_up_testers(seed, 1) else panic("there's one")
  timed = timed_lines(tester.log)
  whole = games.gap_session_from_csv(tester.log)
  for limit in 1..=timed[timed.size - 1].0 / 1000 + 1 {
    early = timed.filter(((elapsed, _)) => elapsed <= limit * 1000).map(((_, cells)) => cells)
    session = games.gap_session_from_csv(tester.log, limit)
    if early.has("finish") or early.has("quit") {
      expect session == whole
      continue
    }

    expect session.ending == :cut_off
    expect session.death_count() == early.count(cells => cells == "death")
    for at, attempt in session.attempts {
      if attempt == whole.attempts[at] { continue }
      expect at == session.attempts.size - 1 and attempt.outcome == :cut_off
      expect attempt.path == whole.attempts[at].path.first_items(attempt.path.size)
    }
  }
}

// The line under the list of testers, with this log's tester selected.
fn line_about(text: Str, limit: Seconds) -> Text {
  playtest = Playtest.new("gap", gap_level(), [games.gap_session_from_csv(text, limit)], limit)
  lists.details(App { listing: :testers, tester: 0 }, playtest).text
}

test "what's said of where a log stops is true of its file, at every limit" (seed: u64) {
  var rng = random.new(seed)
  [tester] = games.made_up_testers(seed, 1) else panic("there's one")
  for text in [tester.log] + List.filled_by(20, _ => csv_of(numbered_lines(edit rng))) {
    timed = timed_lines(text)
    for limit in 1..=timed[timed.size - 1].0 / 1000 + 1 {
      (session, line) = (games.gap_session_from_csv(text, limit), line_about(text, limit))
      x = session.last_point.x.floor_div(1000)
      if not session.warnings.is_empty() {
        expect line.starts_with(" Check this log")
      } else if session.ending is not :cut_off {
        expect line == line_about(text, 86_400)
      } else if timed.any(((elapsed, _)) => elapsed > limit * 1000) {
        expect line == " The first {limit}s end at x {x}, and the log goes on."
      } else {
        expect line == " The log stops at x {x}, with no finish or quit."
      }
    }
  }
}
