// Makes up playtests whose truth is known, and logs them as a careless game would.
import random { Rng }
import ./attempts { Ending, Outcome }
import ./comparison { Place }
import ./geometry { Point, tile }
import ./jump_model { Fate, Leap }
import ./log
import ./playtest { Playtest }
import ./scripts { gap_level }
import ./sections { Verdict }
import ./session { Session }
import ./time_limit { Seconds }

// What a tester really did in one attempt.
pub data Play { points: List<Point>, outcome: Outcome }

// Idle plays are in the log, but not among the plays.
pub data Tester { plays: List<Play>, ending: Ending, log: Text }

pub fn Play.xs(self) -> List<Int> { @points.map(point => Int(point.x)) }

pub fn Play.leftmost(self) -> Int { @xs().min() else panic("a play has a point") }

pub fn Play.rightmost(self) -> Int { @xs().max() else panic("a play has a point") }

pub fn Play.end(self) -> Point { @points[@points.size - 1] }

pub fn Tester.leaps(self) -> List<Leap> {
  level = gap_level()
  @plays.flat_map(play => jump_model.leaps_in(play.points, play.outcome is :finished, level))
}

pub fn Tester.last_seen(self) -> Point { @plays.last()?.end() else gap_level().start }

// A plain model of how a play went at a place.
pub fn verdict_on(play: Play, place: Place) -> Verdict {
  (came, got_past) = match place {
    :spot(span) => (
      play.leftmost() <= span.right and play.rightmost() >= span.left,
      (play.rightmost() > span.right + 2 * tile and not (span.left <= play.end().x <= span.right))
        or gap_level().checkpoints
          .any(x => span.right < x and play.points[0].x + 2 * tile < x <= play.rightmost()),
    )
    :section(section) => {
      begins = play.points[0].x + 2 * tile
      gets_to = if play.outcome is :finished {
        Int.max_value() - 1
      } else {
        max(play.rightmost(), begins)
      }

      exit = if section.exit is some(x) { Int(x) } else { Int.max_value() }
      (begins < exit and not (section.entry is some(entry) and gets_to < entry), gets_to >= exit)
    }
    :ledge(_) => panic("a ledge goes by jumps")
  }

  if not came { return :absent }
  if got_past or play.outcome is :finished { return :passed }
  if play.outcome is :cut_off { :unknown } else { :failed }
}

// A tester's tries at a place: their plays that came there, or at a ledge, their jumps from it. A
// jump is given as a finished play, since neither has a mark at its end.
pub fn Tester.tries_at(self, place: Place) -> List<(Play, Verdict)> {
  if place is :ledge(ledge) {
    return @leaps()
      .filter(leap => leap.ledge == ledge)
      .map(leap => (Play { points: leap.points, outcome: :finished }, verdict_for(leap.fate)))
  }

  @plays
    .map(play => (play, verdict_on(play, place)))
    .filter(((_, verdict)) => verdict is not :absent)
}

table verdict_for(fate: Fate) -> Verdict {
  :missed    => :failed
  :got_past  => :passed
  :unsettled => :unknown
}

pub fn made_up_testers(seed: u64, count: Size) -> List<Tester> {
  List.filled_by(count, i => made_up_tester(random.stream(seed, i)))
}

// Goes through the reader and Session.new, as main does.
pub fn gap_session_from_csv(text: Str, limit: Seconds? = none) -> Session {
  found = log.read(text) catch bad { panic("line {bad.line}: {bad.reason}") }
  Session.new("ann", found, gap_level(), limit)
}

pub fn gap_playtest_from_testers(testers: [Tester]) -> Playtest {
  Playtest.new("gap", gap_level(), testers.map(tester => gap_session_from_csv(tester.log)))
}

// It logs ten frames a second.
pub type Game { pub readonly log: Text = "time,event,x,y\n", frame: Int = 0 }

pub fn Game.new() -> Game { Game {} }

pub type Frames = Int where 0 <= it <= 19

// Whether a restart's line or its move is logged first, and how many positions come between them.
pub type Order = line_first(Frames) | move_first(Frames)

pub type ClockReset = not_reset | at_line | after_line

// How a game logs a restart. After a death, that's `frames_dead` later, or in the same frame if 0.
pub data Habits { order: Order, clock: ClockReset, frames_dead: Size = 0 }

pub fn Game.put_back(edit self, play: Play, spawn: Point, habits: Habits) {
  if habits.order is :move_first(frames) { @stand(spawn, frames) }
  @write_outcome(play.outcome)
  if play.outcome is :died {
    body = Point { x: play.end().x - 6 * tile, y: 5 * tile }  // It flies off.
    if habits.frames_dead == 0 { @frame -= 1 } else { @stand(body, habits.frames_dead - 1) }
  }

  if habits.clock is :at_line { @frame = 0 }
  @write("restart")
  if habits.clock is :after_line { @frame = 0 }
  if habits.order is :line_first(frames) { @stand(play.end(), frames) }
}

pub fn Game.write_outcome(edit self, outcome: Outcome) {
  match outcome {
    :died => @write("death")
    :finished => @write("finish")
    :quit => @write("quit")
    :restarted | :cut_off => {}
  }
}

pub fn Game.stand(edit self, point: Point, frames: Int) {
  for _ in 0..frames {
    @write("pos,{F64(point.x) / 1000.0},{F64(point.y) / 1000.0}")
  }
}

fn Game.write(edit self, cells: Str) {
  @frame += 1
  @log.add("{@frame / 10}.{@frame % 10},{cells}\n")
}

fn made_up_tester(take rng: Rng) -> Tester {
  var game = Game.new(), plays = List<Play>(), spawn = gap_level().start
  for _ in 0..rng.below(5) {
    play = Play {
      points: game.move_from(spawn, edit rng),
      outcome: if rng.chance(0.7) { :died } else { :restarted },
    }

    spawn = Point { x: [1500, 1500, 20_500, 48_500][rng.below(4)], y: [8500, 2500][rng.below(2)] }

    game.put_back(play, spawn, made_up_habits(play, spawn, edit rng))
    plays.push(play)
  }

  ending = Ending.all[rng.below(3)]
  last = Play { points: game.move_from(spawn, edit rng), outcome: outcome_of(ending) }

  // Some games reset the level when a tester who has set out finishes or leaves.
  if ending is not :cut_off and not last.is_idle() and rng.chance(0.5) {
    start = gap_level().start
    game.put_back(last, start, made_up_habits(last, start, edit rng))
  } else {
    game.write_outcome(last.outcome)
  }

  plays.push(last)
  plays.retain(play => not play.is_idle())
  Tester { plays, ending, log: game.log }
}

fn Play.is_idle(self) -> Bool {
  @outcome is not :died | :finished and @rightmost() - @leftmost() <= tile
}

table outcome_of(ending: Ending) -> Outcome {
  :finished => :finished
  :quit     => :quit
  :cut_off  => :cut_off
}

// The tester gets their bearings for two seconds, so that no move is near two restarts. Then they
// may run, turn back, jump and fall, in the map or out of it. No step to the left is 4 tiles.
fn Game.move_from(edit self, spawn: Point, edit rng: Rng) -> List<Point> {
  var points: List<Point> = [spawn], is_turned = false
  for _ in 0..[0, 3, 6, 14, 30][rng.below(5)] {
    if rng.chance(if is_turned { 0.4 } else { 0.2 }) { is_turned = not is_turned }
    from = points[points.size - 1]
    across = if rng.chance(0.2) { rng.below(300) } else { 1500 + rng.below(2500) }
    y = if rng.chance(0.3) { from.y } else { rng.below(12 * tile) - tile }
    points.push(Point { x: if is_turned { from.x - across } else { from.x + across }, y })
    if 24 * tile <= points[points.size - 1].x < 30 * tile and rng.chance(0.4) {
      points.append(try_the_gap(edit rng))
    }
  }

  @stand(spawn, 20)
  for point in points { @stand(point, 1) }
  points
}

// The tester falls from the first platform and walks back a few times, and then may get across.
fn try_the_gap(edit rng: Rng) -> List<Point> {
  var places = List<(Int, Int)>()
  for _ in 0..rng.below(4) {
    places.extend([(27_000 + rng.below(3000), 4500), (30_500, 2500)])
    places.extend([(31_000 + rng.below(2000), 8500), (29_500, 8500), (26_000, 8500)])
  }

  places.push((27_000 + rng.below(3000), 4500))
  if rng.chance(0.5) { places.extend([(32_000, 2000), (35_000, 4500)]) }
  places.map(((x, y)) => Point { x, y })
}

// If the move is one that README.md says can be found, its line is up to two seconds early or late.
fn made_up_habits(play: Play, spawn: Point, edit rng: Rng) -> Habits {
  lag = if play.end().x - spawn.x >= 4 * tile { [0, 1, 5, 17][rng.below(4)] } else { 0 }
  Habits {
    order: if rng.chance(0.5) { :move_first(lag) } else { :line_first(lag) },
    frames_dead: if play.outcome is :died { 1 + rng.below(2) } else { 0 },
    clock: if rng.chance(0.2) { :at_line } else { :not_reset },
  }
}

test "a session is what its tester really played" (seed: u64) {
  [tester] = made_up_testers(seed, 1) else panic("there's one")
  session = gap_session_from_csv(tester.log)
  expect session.attempts.map(attempt => Play {
    points: attempt.path[20..].map(sample => sample.point),
    outcome: attempt.outcome,
  }) == tester.plays

  expect session.ending == tester.ending and session.last_point == tester.last_seen()
}

test "a crash at any byte makes up no failure, finish or quit" (seed: u64) {
  [tester] = made_up_testers(seed, 1) else panic("there's one")
  text = tester.log
  played = tester.plays.map(play => play.outcome)

  // Every byte of every line but a position's is tried, and so is some of each position's.
  var start: Size = 0
  for line in text.lines() {
    for size in start..=start + line.size {
      if line.contains("pos") and size % 97 != 0 { continue }
      session = gap_session_from_csv(text[..size])
      has_ending = text[..size].contains("finish") or text[..size].contains("quit")
      expect session.ending == if has_ending { tester.ending } else { :cut_off }
      outcomes =
        session.attempts.map(attempt => attempt.outcome).filter(outcome => outcome is not :cut_off)
      expect outcomes == played.first_items(outcomes.size)
    }

    start += line.size + 1
  }
}

test "the made-up playtests often have a hard jump, so that the models are tried on one" {
  playtests = List.filled_by(50, seed => gap_playtest_from_testers(made_up_testers(u64(seed), 3)))
  expect playtests.count(each => each.spots.any(spot => spot.trouble is :hard_jump(_, _, _))) >= 10
}
