import random
import ./camera { Pane, Viewport }
import ./erratic_logs { Choices, Kind, Line, csv_of, made_up_lines }
import ./games { ClockReset, Game, Habits, Order, Play, gap_session_from_csv }
import ./geometry { Point, tile }
import ./late_death_model
import ./level_map
import ./playtest { Playtest }
import ./scripts { paths, wide_level, wide_session_from_lines }
import ./session { Session }

fn wide_playtest_from_session(session: Session) -> Playtest {
  Playtest.new("wide", wide_level(), [session])
}

fn rates(session: Session) -> List<Text> {
  wide_playtest_from_session(session).sections
    .map(report => "{report.tally.failed} of {report.tally.judged()}")
}

// Returns the map's rows, with one character for each tile.
fn drawn(session: Session) -> List<List<Char>> {
  view = Viewport {
    pane: Pane { columns: 80, rows: 10 },
    left: 0,
    top: 0,
    column_width: tile,
    row_height: tile,
  }

  frame = level_map.draw(wide_level(), [session], view, has_color: false)
  frame.text().lines().map(line => line.char_list())
}

fn is_blank(rows: [List<Char>]) -> Bool { rows.all(row => row.all(char => char == ' ')) }

test "the old position just after a restart isn't travel" {
  session = wide_session_from_lines(
    "0,pos,1.5,8.5 / 6,pos,60,8.5 / 6.05,restart / 6.07,pos,60,8.5 / 6.09,pos,1.5,2.5 / "
      + "7,pos,10,2.5 / 7.1,quit"
  )
  expect rates(session) == ["1 of 2", "0 of 1", "1 of 1"]
  expect is_blank(drawn(session)[3..8])
}

test "the new position just before a restart isn't travel or backtracking" {
  session = wide_session_from_lines(
    "0,pos,1.5,8.5 / 4,pos,40,8.5 / 5,pos,34,8.5 / 9,pos,40,8.5 / 9.02,pos,20.5,2.5 / "
      + "9.04,restart / 9.1,pos,20.5,2.5 / 16,pos,78.5,2.5 / 16,finish"
  )
  expect session.attempts.size == 2 and session.wanders.is_empty()
  expect wide_playtest_from_session(session).spots.is_empty()
  expect drawn(session)[8][40] == 'r' and is_blank(drawn(session)[3..8])
  expect rates(session) == ["0 of 1", "1 of 2", "0 of 1"]
}

test "a body that falls on during a fade isn't an attempt" {
  session = wide_session_from_lines(
    "0,pos,1.5,8.5 / 4,death,40,9.5 / 4,restart / 4.5,pos,40,12 / 5,pos,40,15 / "
      + "5.1,pos,20.5,8.5 / 8,quit"
  )
  expect session.attempts.size == 1 and rates(session)[1] == "1 of 1"
  [spot] = wide_playtest_from_session(session).spots else panic("there should be one spot")
  expect spot.trouble == :quitting(1) and spot.middle.x == 40 * tile
}

test "a death that's logged after the move is marked where the tester was" {
  session = wide_session_from_lines(
    "0,pos,1.5,8.5 / 4,pos,40,8.5 / 4.1,death,20.5,8.5 / 4.1,restart / 4.2,pos,20.5,8.5 / "
      + "7,pos,30,8.5"
  )
  expect paths(session) == ["[1.5, 40] died", "[20.5, 30] cut_off"]
  expect drawn(session)[8][40] == '×'
  expect rates(session)[1] == "1 of 1"
    and wide_playtest_from_session(session).sections[1].tally.unknown == 1
}

test "a step near two restarts belongs to the nearer" {
  session = wide_session_from_lines(
    "0,pos,1.5,8.5 / 4,death,40,8.5 / 4,restart / 4.02,pos,40,8.5 / 4.04,pos,20.5,8.5 / "
      + "4.8,death,26,8.5 / 4.9,restart"
  )
  expect paths(session) == ["[1.5, 40] died", "[20.5, 26] died"]
}

fn moved_at(time: Str) -> Session {
  wide_session_from_lines(
    "0,pos,1.5,8.5 / 6,pos,60,8.5 / 7,restart / 8.9,pos,60,8.5 / {time},pos,1.5,8.5 / "
      + "12,pos,10,8.5 / 12,quit"
  )
}

test "a move may be exactly two seconds from its restart, and no more" {
  expect rates(moved_at("9")) == ["1 of 2", "0 of 1", "1 of 1"]
  expect rates(moved_at(each("9.001", "9.1"))) == ["0 of 1", "0 of 1", "2 of 2"]
}

test "a move is found across a clock that's set back" {
  session = wide_session_from_lines(
    "50,pos,1.5,8.5 / 56,pos,60,8.5 / 56.02,pos,1.5,8.5 / 0,restart / 0.1,pos,1.5,8.5 / "
      + "3,pos,10,8.5 / 3,quit"
  )
  expect paths(session) == ["[1.5, 60] restarted", "[1.5, 10] quit"]
  expect drawn(session)[8][60] == 'r'
}

test "a run to the left in short steps isn't a move" {
  session = wide_session_from_lines(
    "0,pos,1.5,8.5 / 4,death,40,8.5 / 5,restart / 5.1,pos,20.5,8.5 / 5.3,pos,18,8.5 / "
      + "5.5,pos,15.5,8.5 / 6,death,13,8.5"
  )
  expect paths(session) == ["[1.5, 40] died", "[20.5, 18, 15.5, 13] died"]
  expect rates(session)[1] == "2 of 2"
}

test "a move is at least four tiles, and to the left" {
  before = "0,pos,1,0 / 3,pos,30,0 / 4,pos"
  expect paths(wide_session_from_lines("{before},26,0 / 5,restart")) == ["[1, 30] restarted"]
  x = each("26.001", "30", "60")
  expect paths(wide_session_from_lines("{before},{x},9 / 5,restart")) == ["[1, 30, {x}] restarted"]
}

test "a step halfway between two restarts belongs to the earlier" {
  before = "0,restart / 0.5,pos,30,0 / 1,pos,20,0 / 1.2,death,22,0"
  expect paths(wide_session_from_lines("{before} / 1.5,restart")) == ["[20, 22] died"]
  expect paths(wide_session_from_lines("{before} / 1.499,restart")) == ["[30] died"]
}

test "a camera that slides back in several steps is left out on both sides of the line" {
  session = wide_session_from_lines(
    "0,pos,1,0 / 6,pos,60,0 / 6.1,pos,50,0 / 6.2,pos,40,0 / 6.3,restart / 6.4,pos,30,0 / "
      + "6.5,pos,28,0 / 6.6,pos,20,0 / 9,pos,25,0"
  )
  expect paths(session) == ["[1, 60] restarted", "[20, 25] cut_off"]
}

test "a move is found beside positions from the instant of its restart" {
  session = wide_session_from_lines(
    "0,pos,1,0 / 6,pos,60,0 / 7,restart / 7,pos,60,0 / 7.1,pos,60,0 / 7.2,pos,1,0 / "
      + "12,pos,30,0 / 12.1,pos,20,0 / 12.2,pos,20,0 / 12.2,restart"
  )
  expect paths(session) == ["[1, 60] restarted", "[1, 30] restarted"]
}

test "a step has no restart if the line is missing, or comes too long after the session's ending" {
  rest = each("", " / 6.001,restart")
  expect paths(wide_session_from_lines("0,pos,1,0 / 4,pos,40,0 / 4.1,pos,20,0 / 4.1,quit{rest}"))
    == ["[1, 40, 20] quit"]
}

test "a move is found though the session's ending comes between it and its line" {
  (ending, outcome) = each(("quit", "quit"), ("finish", "finished"))
  session = wide_session_from_lines(
    "0,pos,1.5,8.5 / 4,pos,40,8.5 / 4.1,pos,1.5,2.5 / 4.1,{ending} / {each("4.2", "6")},restart"
  )
  expect paths(session) == ["[1.5, 40] {outcome}"] and session.last_point.x == 40 * tile
  expect is_blank(drawn(session)[..8])
}

test "a fall that's left out doesn't put the log off the map" {
  session = wide_session_from_lines(
    "0,pos,1,8 / 4,death,40,9 / 4,restart / 4.1,pos,40,11 / 4.2,pos,40,12 / 4.3,pos,40,13 / "
      + "4.4,pos,40,14 / 4.5,pos,20,8"
  )
  expect session.warnings.is_empty()
}

type Stride = Int where -3 <= it <= 9

// What a tester does in one attempt, and how the game logs the restart after it.
data Plan {
  strides: List<Stride>,
  dies: Bool,
  order: Order,
  clock: ClockReset,
  respawns_at_checkpoint: Bool,
}

fn on_ground(column: Int) -> Point { Point { x: column * tile, y: 8500 } }

test "the attempts are what the tester played, however the game times its restarts" (
  plans: List<Plan>,
) {
  var game = Game.new(), played = List<Play>(), spawn = 1
  for plan in plans {
    // The tester gets their bearings, moves about, and ends up well past either respawn point.
    var columns = List.filled(21, spawn)
    for stride in plan.strides { columns.push(columns[columns.size - 1] + stride) }
    columns.push(max(columns[columns.size - 1], 30))

    play = Play {
      points: columns.map(column => on_ground(column)),
      outcome: if plan.dies { :died } else { :restarted },
    }

    for point in play.points { game.stand(point, 1) }
    spawn = if plan.respawns_at_checkpoint { 20 } else { 1 }
    game.put_back(play, on_ground(spawn), Habits { order: plan.order, clock: plan.clock })
    played.push(play)
  }

  game.stand(on_ground(spawn), 1)
  game.write_outcome(:quit)
  found = gap_session_from_csv(game.log).attempts
  expect played == found.map(attempt => Play {
    points: attempt.path.map(sample => sample.point),
    outcome: attempt.outcome,
  })

  expect found.all(attempt => attempt.duration() == 100ms * (attempt.path.size - 1))
}

// The steps fall on both sides of four tiles, and the pauses add up to either side of two seconds.
const choices = Choices {
  kinds: [:pos, :pos, :death, :restart],
  pauses: [125, 250, 500, 1000, 2000],
  places: [0, 2000, 4000, 6000, 8000, 10_000],
  setbacks: [3000],
  setback_chance: 0.5,
}

// The model's events, each with the time that has passed since the log began. A death that has a
// place is a position and then a death, so only a position has an x.
data Entry { elapsed: Int, kind: Kind, x: Int? = none }

fn entries_for(line: Line, elapsed: Int) -> List<Entry> {
  position = Entry { elapsed, kind: :pos, x: line.x }
  match line.kind {
    :pos => [position]
    :death if line.x is not none => [position, Entry { elapsed, kind: :death }]
    else => [Entry { elapsed, kind: line.kind }]
  }
}

// Returns the restart line that the step from `at` to the next entry is the move of.
fn line_for(entries: [Entry], at: Size) -> Size? {
  (from, to) = (entries[at], try entries.get(at + 1))
  if (try from.x) - (try to.x) < 4000 { return none }
  begins = entries[..at].find_last_where(entry => entry.kind is :restart)
  if entries[(begins else 0)..at].any(entry => entry.kind is :death) { return none }
  follows = entries[at..].find_where(entry => entry.kind is :restart).map(offset => at + offset)

  var best: Size? = none, best_distance = 2001
  for candidate in [begins, follows] {
    line = candidate else continue
    time = entries[line].elapsed
    distance = max((from.elapsed - time).abs(), (to.elapsed - time).abs())
    if distance < best_distance { (best, best_distance) = (line, distance) }
  }

  best
}

// Applies the rule to each step by itself, and returns what's left.
fn model(entries: [Entry]) -> List<(Kind, Int?)> {
  var between = Set<Int>()
  for at in 0..entries.size {
    line = line_for(entries, at) else continue
    for i in (min(at, line) + 1)..=max(at, line) { between.add(i) }
  }

  var kept = List<(Kind, Int?)>()
  for at, entry in entries {
    if not (between.has(at) and entry.kind is :pos) { kept.push((entry.kind, entry.x)) }
  }

  kept
}

fn entries_as_read(lines: [Line]) -> List<Entry> {
  order = late_death_model.as_read(lines)
  var entries = List<Entry>()
  for at, (index, elapsed) in order {
    // A position that a restart has moved past may now repeat the old one in another's instant.
    is_repeat = order[at..].any(((later, _)) => later < index)
      and entries.last() == some(Entry { elapsed, kind: :restart })
      and lines[index].kind is :pos
      and entries.last_where(entry => entry.kind is :pos)?.x == lines[index].x
    if not is_repeat { entries.append(entries_for(lines[index], elapsed)) }
  }

  entries
}

fn kind_and_x(event: Event) -> (Kind, Int?) {
  match event {
    :position(sample) => (:pos, sample.point.x)
    :death(_) => (:death, none)
    :restart(_) => (:restart, none)
    :finish(_) | :quit(_) => panic("the log has no ending")
  }
}

test "what's left out agrees with a plain model" (seed: u64) {
  var rng = random.new(seed)
  for count in 0..=60 {
    lines = made_up_lines(edit rng, choices, count)
    kept = leave_out_moves(log.read(csv_of(lines)).events)
    expect kept.map(event => kind_and_x(event)) == model(entries_as_read(lines))
  }
}
