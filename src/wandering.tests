import random
import ./jump_model
import ./level { Level }
import ./scripts { flat_session_from_script, gap_session_from_route, scrambler }

// Returns the first and last column of each wander.
fn wandered(script: Str) -> List<(Int, Int)> {
  flat_session_from_script(script).wanders
    .map(wander => (wander.span.left / tile, wander.span.right / tile))
}

test "going back over the same ground twice is wandering" {
  [wander] = wanders(flat_session_from_script("1 15 12 9 11 16 10 30").attempts[0], [])
    else panic("there's one")
  expect wander.span == Span { left: 9 * tile, right: 16 * tile }
  expect wander.turns.map(turn => turn.x / tile) == [15, 9, 16, 10] and wander.duration == 5s
}

test "wandering can be the last thing that a tester does" {
  expect wandered("1 15 9 15 11 quit") == [(9, 15)]
}

test "one trip back isn't wandering, and nor are two in different places" {
  expect wandered("1 15 5 60").is_empty()
  expect wandered("1 15 5 50 40 60").is_empty()
}

test "run-ups of less than four tiles aren't wandering" {
  expect wandered("1 15 12 15 12 15 12 30").is_empty()
  expect wandered("1 15 11 15 11 30") == [(11, 15)]
}

test "a pause on the way back doesn't make two trips of one" {
  expect wandered("1 30 20 23 10 60").is_empty()
}

test "each stretch of wandering is found" {
  expect wandered("1 15 5 15 5 50 40 50 42 50 38 60") == [(5, 15), (38, 50)]
}

test "restarts aren't backtracking, even with positions on the way back from a death" {
  back = each("restart", "death restart", "death 12 8 4 restart")
  expect wandered("1 15 {back} 1 15 {back} 1 15 {back} 1 15").is_empty()
  expect wandered("1 15 9 15 {back} 1 15 9 15").is_empty()
}

fn misses_and_wanders(script: Str) -> (Int, Int) {
  session = gap_session_from_route("START / {script} / MAKE / END")
  (session.jumps.count(jump => jump.is_miss()), session.wanders.size)
}

const to_and_fro = "32,8.5 / 24,8.5"

test "walking back from misses isn't wandering" {
  expect misses_and_wanders("MISS / MISS") == (2, 0)
}

test "a tester can still be lost after a fall, or before one" {
  expect misses_and_wanders("MISS / {to_and_fro} / {to_and_fro}") == (1, 1)
  expect misses_and_wanders("{to_and_fro} / {to_and_fro} / MISS") == (1, 1)
}

test "the backtracks on either side of a walk back aren't in a row" {
  expect misses_and_wanders("MISS / {to_and_fro} / MISS / {to_and_fro}") == (2, 0)
}

test "a backtrack that begins after the return to the ledge isn't the walk back" {
  expect misses_and_wanders("28,4.5 / 31,8.5 / 29,4.5 / 28,8.5 / {to_and_fro} / {to_and_fro}")
    == (1, 1)
}

// A plain model of the turns in each of an attempt's wanders. It takes the backtracks from the
// program, since they're proved.
fn turns_in(attempt: Attempt, level: Level) -> List<List<Point>> {
  points = attempt.path.map(sample => sample.point)
  trips = backtracks(attempt.path)
  walks = jump_model.leaps_in(points, attempt.outcome is :finished, level).filter_map(leap => {
    back_at = try leap.back_at
    trips.find_where(trip => leap.start <= trip.from < back_at)
  })

  var runs = List<List<Point>>(), run = List<Point>()
  for at, trip in trips {
    (from, to) = (points[trip.from], points[trip.to])
    is_elsewhere = run.last_items(2) is [right, left] and (to.x > right.x or from.x < left.x)
    if walks.has(at) or is_elsewhere { runs.push(replace(edit run, [])) }
    if not walks.has(at) { run.extend([from, to]) }
  }

  (runs + [run]).filter(turns => turns.size >= 4)
}

test "the wanders agree with a plain model, in any level" (seed: u64) {
  var rng = random.new(seed)
  for _ in 0..10 {
    (level, session) = scrambler(edit rng)
    expect session.wanders.map(wander => wander.turns)
      == session.attempts.flat_map(attempt => turns_in(attempt, level))
  }
}
