import random
import ./erratic_logs { Choices, Line, csv_of, made_up_lines }
import ./games { gap_session_from_csv }
import ./late_death_model
import ./scripts { flat_level, flat_session_from_script, wide_session_from_lines }
import ./session { Session }

test "play after the ending is left out, with a warning" {
  session = flat_session_from_script("1 60 finish restart 1 9 death quit")
  expect session.attempts.size == 1 and session.warnings == [:play_after_ending]
  expect flat_session_from_script("1 60 finish quit").warnings.is_empty()
}

test "a log that's probably wrong gets a warning" {
  expect flat_session_from_script("1 9 death 1 9 {each("death", "finish")}").warnings
    == [:missing_restart]
  expect flat_session_from_script("16 160 320").warnings == [:off_the_map]
  torn = Session.new("ann", Log { events: [], is_torn: true }, flat_level())
  expect torn.warnings == [:torn_line] and torn.ending == :cut_off
}

const death_at_9 = "0,pos,1.5,8.5 / 1,death,9,8.5"

test "play after a death with no restart is left out, with a warning" {
  session = wide_session_from_lines(
    "{death_at_9} / 2,pos,1.5,8.5 / 10,pos,40,8.5 / 20,pos,70,8.5 / 20,quit"
  )
  expect session.warnings.map(warning => warning.message)
    == ["play after a death was left out, as no restart was logged"]
  expect session.attempts.size == 1 and session.death_count() == 1
  expect session.ending == :quit and session.last_point.x == 9 * tile
}

test "play is told from a falling body by its time, its distance and the next restart" {
  play = each("6.1,pos,13,8.5 / 7,quit", "6.1,pos,13,8.5 / 8.2,restart / 9,quit")
  expect wide_session_from_lines("{death_at_9} / {play}").warnings == [:missing_restart]
  fall = each(
    "6,pos,13,8.5 / 7,quit",
    "30,pos,12.9,60 / 31,quit",
    "6.1,pos,13,8.5 / 8.1,restart / 9,quit",
  )
  expect wide_session_from_lines("{death_at_9} / {fall}").warnings.is_empty()
}

test "a position that's dropped at the instant of a restart gives a death no place" {
  session = wide_session_from_lines("{death_at_9} / 2,restart / 2,pos,9,8.5 / 3,death")
  expect session.death_count() == 1 and session.warnings == [:placeless_death]
}

test "a respawn isn't play after a death, though the session ends before its restart is logged" {
  before = "{death_at_9} / 8,pos,1.5,8.5 / 8,quit"
  expect wide_session_from_lines("{before} / 10,restart").warnings.is_empty()
  expect wide_session_from_lines("{before} / 10.001,restart").warnings == [:missing_restart]
}

// The rest checks the warnings about deaths against a plain reading of a log's lines.

// The pauses and places fall on both sides of each limit. No position is from the instant of a
// restart, since those have a rule of their own, which log.tests covers.
const choices = Choices {
  kinds: [:pos, :pos, :pos, :pos, :death, :death, :restart, :restart, :finish, :quit],
  pauses: [1, 2000, 2001, 5000, 5001],
  places: [5000, 5001, 9000, 12_999, 13_000],
  setbacks: [60_000],
  setback_chance: 0.2,
  sets_back_late: false,
}

fn made_up_logs(seed: u64) -> List<List<Line>> {
  var rng = random.new(seed)
  List.filled_by(100, _ => {
    count = rng.below(12)
    made_up_lines(edit rng, choices, count)
  })
}

// Returns the lines in the order that they're read, by a clock that's never set back.
fn as_read(lines: [Line]) -> List<Line> {
  late_death_model.as_read(lines)
    .map(((index, elapsed)) => Line { ..lines[index], elapsed, clock: elapsed })
}

// Returns the places in the log of the lines before its ending.
fn before_ending(lines: [Line]) -> List<Size> {
  List.filled_by(lines.find_where(line => line.kind is :finish | :quit) else lines.size, at => at)
}

// Returns the lines before `at`, back to a restart or the top of the log.
fn since_restart(lines: [Line], at: Size) -> [Line] {
  start = lines[..at].find_last_where(line => line.kind is :restart).map(found => found + 1) else 0
  lines[start..at]
}

// Whether what follows the death at `at` can't be a falling body.
fn has_play_after(lines: [Line], at: Size) -> Bool {
  place = since_restart(lines, at + 1).filter_map(line => line.x).last()
  restart = lines[at..].first_where(line => line.kind is :restart)
  for line in lines[at + 1..] {
    if line.kind is not :pos { return line.kind is :death | :finish }
    (some(x), some(death_x)) = (line.x, place) else continue
    if restart is some(next) and next.elapsed - line.elapsed <= 2000 { continue }
    if line.elapsed - lines[at].elapsed > 5000 and (x - death_x).abs() >= 4000 { return true }
  }

  false
}

test "a log is said to miss a restart just when play goes on after a death" (seed: u64) {
  for written in made_up_logs(seed) {
    lines = as_read(written)
    expect gap_session_from_csv(csv_of(written)).warnings.has(:missing_restart)
      == before_ending(lines).any(at => lines[at].kind is :death and has_play_after(lines, at))
  }
}

test "every death before the ending is counted, or else the log is marked" (seed: u64) {
  for lines in made_up_logs(seed) {
    session = gap_session_from_csv(csv_of(lines))
    logged = before_ending(lines).count(at => lines[at].kind is :death)
    expect session.death_count() == logged or not session.warnings.is_empty()
  }
}

fn is_placeless_death(lines: [Line], at: Size) -> Bool {
  lines[at].kind is :death and since_restart(lines, at + 1).all(line => line.x is none)
}

test "a log is said to have a death with no position just when it does" (seed: u64) {
  for written in made_up_logs(seed) {
    lines = as_read(written)
    expect gap_session_from_csv(csv_of(written)).warnings.has(:placeless_death)
      == before_ending(lines).any(at => is_placeless_death(lines, at))
  }
}

test "a limit changes no warning" (seed: u64) {
  for lines in made_up_logs(seed) {
    for limit in [1, 4, 10] {
      expect gap_session_from_csv(csv_of(lines), limit).warnings
        == gap_session_from_csv(csv_of(lines)).warnings
    }
  }
}

// Takes out the lines that a warning about a death could be for.
fn tidied(lines: [Line]) -> List<Line> {
  // Without a death that has no place, the tester may seem alive, and a later death seem late.
  tidy = without_warned(lines, keeps_placeless: false)
  if as_read(tidy) == tidy { tidy } else { without_warned(lines, keeps_placeless: true) }
}

fn without_warned(lines: [Line], keeps_placeless: Bool) -> List<Line> {
  var kept = List<Line>()
  for at, line in lines {
    is_dead = since_restart(lines, at).any(each => each.kind is :death)
    if is_dead and line.kind is :pos | :death { continue }
    if keeps_placeless or not is_placeless_death(lines, at) { kept.push(line) }
  }

  kept
}

test "the lines that are warned of change no number" (seed: u64) {
  for made_up in made_up_logs(seed) {
    // If a clock were set back, taking out a line would lose the time that passed before it.
    lines = made_up.map(line => Line { ..line, clock: line.elapsed })
    (warned, tidy) =
      (gap_session_from_csv(csv_of(lines)), gap_session_from_csv(csv_of(tidied(as_read(lines)))))
    expect warned.attempts.map(attempt => (attempt.path, attempt.outcome))
      == tidy.attempts.map(attempt => (attempt.path, attempt.outcome))
    expect warned.wanders == tidy.wanders
    expect warned.ending == tidy.ending and warned.last_point == tidy.last_point
  }
}
