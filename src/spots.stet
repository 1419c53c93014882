// Finds the trouble spots: places and jumps that are hard, places that confuse and places where
// people quit.
part proofs/spots

import ./attempts { Attempt, Outcome }
import ./clusters { Cluster, Mark }
import ./geometry { Point, Span, tile }
import ./jumps { JumpOutcome }
import ./ledges { Ledge }
import ./level { Level }
import ./sections { Verdict }
import ./session { Session }
import ./statistics { median }
import ./wandering { Wander }

const hard_width = 6 * tile
const confusing_width = 12 * tile
const quitting_width = 10 * tile

// How far past a spot an attempt has to get, so that a slightly longer fall isn't a success.
pub const clearance = 2 * tile

pub type Trouble =
  | hard(failures: Size, attempts: Size)
  | hard_jump(ledge: Ledge, misses: Size, settled: Size)
  | confusing(typical_time: Duration)
  | quitting(after_dying: Size)

pub data Spot {
  trouble: Trouble,
  span: Span,
  middle: Point,
  // How many testers had this trouble here, and how many got this far.
  testers: Size,
  visitors: Size,
}

// Returns the spots from left to right.
pub fn find(sessions: [Session], level: Level) -> List<Spot> {
  claim every spot in result { is_true(spot, sessions, level) }
  claim has_every_quit(result, sessions)
  claim has_every_hard_jump(result, sessions)

  found = hard_spots(sessions, level)
    + hard_jumps(sessions)
    + confusing_spots(sessions)
    + quitting_spots(sessions)
  found.sorted_by(spot => spot.middle.x)
}

// The shares keep a large playtest from having a spot wherever a few people slipped.
fn is_hard(failures: Size, attempts: Size) -> Bool { failures >= 3 and failures * 5 >= attempts }

fn is_confusing(testers: Size, visitors: Size) -> Bool {
  testers >= min(2, visitors) and testers * 10 >= visitors
}

fn hard_spots(sessions: [Session], level: Level) -> List<Spot> {
  claim every spot in result { is_hard_spot(spot, sessions, level) }

  marks = failure_marks(sessions)
  spec all = marks
  found = clusters.find(marks, hard_width)
  prove every cluster in found {
    cluster.marks.size == failures_in(clusters.span_of(cluster), sessions)
  } by {
    clusters.has_its_marks(cluster, all, hard_width)
  }

  found.filter_map(cluster => hard_spot(cluster, sessions, level))
}

fn failure_marks(sessions: [Session]) -> List<Mark<Outcome>> {
  claim every span: Span {
    result.count(mark => span.has(mark.point.x)) == failures_in(span, sessions)
  }

  var marks = List<Mark<Outcome>>()
  for tester, session in sessions {
    for at, attempt in session.attempts {
      invariant every span: Span {
        marks.count(mark => span.has(mark.point.x))
          == failures_in(span, sessions[..tester])
            + session.attempts[..at].count(each => fails_at(each, span))
      }

      if attempt.outcome is :died | :restarted {
        marks.push(Mark { point: attempt.last_point(), tester, detail: attempt.outcome })
      }
    }
  }

  marks
}

fn hard_spot(cluster: Cluster<Outcome>, sessions: [Session], level: Level) -> Spot? {
  proved require cluster.marks.size == failures_in(clusters.span_of(cluster), sessions)
  proved require clusters.span_of(cluster).width() <= 6000
  claim (result is not none)
    == (cluster.marks.size >= 3
      and 5 * cluster.marks.size >= attempts_in(clusters.span_of(cluster), sessions, level))
  claim if result is some(spot) { is_hard_spot(spot, sessions, level) }

  span = cluster.span()
  tries = sessions.sum(session => session.attempts.count(each => is_judged(span, each, level)))
  proof failures_came_there(span, sessions, level)
  if not is_hard(cluster.marks.size, tries) { return none }
  spot_of(cluster, :hard(cluster.marks.size, tries), span, sessions)
}

// Whether the attempt passed or failed there. Only a cut-off one needs its verdict worked out,
// which matters since every attempt is tried against every cluster.
fn is_judged(span: Span, attempt: Attempt, level: Level) -> Bool {
  if attempt.outcome is :cut_off { return judge(span, attempt, level) is :passed }
  attempt.extent.overlaps(span)
}

// One tester's jump, without its path.
data Try { ledge: Ledge, tester: Size, outcome: JumpOutcome }

fn hard_jumps(sessions: [Session]) -> List<Spot> {
  claim every spot in result { is_hard_jump(spot, sessions) }
  claim has_every_hard_jump(result, sessions)

  all = tries_in(sessions)
  by_ledge = all.group_by(each => each.ledge)
  prove every ledge, tries in by_ledge { are_tries_from(ledge, tries, sessions) } by {
    prove identical(tries, all.filter(each => each.ledge == ledge))
  }

  prove every ledge: Ledge { misses_from(ledge, sessions) == 0 or by_ledge.has(ledge) }
  by_ledge.filter_map((ledge, tries) => hard_jump(ledge, tries))
}

fn tries_in(sessions: [Session]) -> List<Try> {
  claim every ledge: Ledge {
    result.count(each => each.ledge == ledge and each.outcome is :missed(_))
        == misses_from(ledge, sessions)
      and result.count(each => each.ledge == ledge and each.outcome is not :unsettled)
        == settled_from(ledge, sessions)
  }

  var tries = List<Try>()
  for tester, session in sessions {
    tries.append(session.jumps.map(jump => Try {
      ledge: jump.ledge,
      tester,
      outcome: jump.outcome,
    }))
  }

  tries
}

fn hard_jump(ledge: Ledge, tries: [Try]) -> Spot? {
  spec missed = tries.count(each => each.outcome is :missed(_))
  spec judged = tries.count(each => each.outcome is not :unsettled)
  claim (result is not none) == (missed >= 3 and 5 * missed >= judged)
  claim if result is some(spot) {
    spot.trouble == :hard_jump(ledge, missed, judged) and missed <= judged
  }

  misses = tries.filter(each => each.outcome is :missed(_))
  settled = tries.count(each => each.outcome is not :unsettled)
  if not is_hard(misses.size, settled) { return none }
  span = ledge.last_column()
  Spot {
    trouble: :hard_jump(ledge, misses.size, settled),
    span,
    middle: Point { x: span.middle(), y: ledge.row * tile },
    testers: Set.of(misses.map(each => each.tester)).size,
    visitors: Set.of(tries.map(each => each.tester)).size,
  }
}

fn confusing_spots(sessions: [Session]) -> List<Spot> {
  claim every spot in result { is_confusing_spot(spot, sessions) }

  marks = wander_marks(sessions)
  found = clusters.find(marks, confusing_width)

  // A cluster's marks are among those that it was made from. Without this the search is long.
  prove every cluster in found { is_wandering(cluster, sessions) }

  found.filter_map(cluster => confusing_spot(cluster, sessions))
}

fn wander_marks(sessions: [Session]) -> List<Mark<Wander>> {
  claim every mark in result { is_wandered_at(mark.point.x, sessions) }

  var marks = List<Mark<Wander>>()
  for tester, session in sessions {
    for wander in session.wanders {
      point = Point { x: wander.span.middle(), y: wander.turns[0].y }
      marks.push(Mark { point, tester, detail: wander })
    }
  }

  marks
}

fn confusing_spot(cluster: Cluster<Wander>, sessions: [Session]) -> Spot? {
  proved require is_wandering(cluster, sessions)
  claim if result is some(spot) { is_confusing_spot(spot, sessions) }

  // Medians keep one tester who roamed the whole level from stretching the spot.
  wanders = cluster.marks.map(mark => mark.detail)
  ground = Span {
    left: median(wanders.map(wander => wander.span.left)),
    right: median(wanders.map(wander => wander.span.right)),
  }

  time = Duration.from_ms(median(wanders.map(wander => wander.duration.ms())))
  spot = spot_of(cluster, :confusing(time), ground.union(cluster.span()), sessions)
  if is_confusing(spot.testers, spot.visitors) { spot } else { none }
}

// Losing even one tester is worth a look, so every quit is in a spot.
fn quitting_spots(sessions: [Session]) -> List<Spot> {
  claim every spot in result { is_quitting_spot(spot, sessions) }
  claim has_every_quit(result, sessions)

  marks = quit_marks(sessions)
  spec all = marks
  found = clusters.find(marks, quitting_width)
  prove every cluster in found { is_quitting(cluster, sessions) } by {
    quits_cluster(cluster, all, sessions)
  }

  prove every session in sessions {
    if session.ending == :quit {
      any cluster in found { clusters.covers(cluster, session.last_point.x) }
    }
  }

  found.map(cluster => quitting_spot(cluster, sessions))
}

fn quit_marks(sessions: [Session]) -> List<Mark<Outcome?>> {
  claim are_quit_marks(result, sessions)

  var marks = List<Mark<Outcome?>>()
  for tester, session in sessions {
    invariant every mark in marks { mark.tester < tester }

    if session.ending is :quit {
      marks.push(Mark {
        point: session.last_point,
        tester,
        detail: session.attempts.last()?.outcome,
      })
    }
  }

  marks
}

fn quitting_spot(cluster: Cluster<Outcome?>, sessions: [Session]) -> Spot {
  proved require is_quitting(cluster, sessions)
  claim result.span == clusters.span_of(cluster) and is_quitting_spot(result, sessions)

  after_dying = cluster.marks.count(mark => mark.detail is some(:died))
  spot_of(cluster, :quitting(after_dying), cluster.span(), sessions)
}

fn spot_of<T>(cluster: Cluster<T>, trouble: Trouble, span: Span, sessions: [Session]) -> Spot {
  Spot {
    trouble,
    span,
    middle: cluster.middle(),
    testers: cluster.tester_count(),
    visitors: sessions.count(session => session.furthest() >= span.left),
  }
}

// How an attempt went at the spot that has this span.
pub fn judge(span: Span, attempt: Attempt, level: Level) -> Verdict {
  claim (result != :absent) == comes_to(attempt, span)
  claim (result == :passed) == (comes_to(attempt, span) and gets_past(attempt, span, level))

  if not attempt.extent.overlaps(span) { return :absent }
  if attempt.outcome is :finished { return :passed }
  is_past = attempt.extent.right - clearance > span.right and not span.has(attempt.last_point().x)
  if is_past or sections.clears_one_beyond(attempt, span.right, level) { return :passed }
  sections.stopped(attempt)
}

// Whether the sessions bear out what the spot says of them.
pub spec fn is_true(spot: Spot, sessions: [Session], level: Level) -> Bool {
  is_hard_spot(spot, sessions, level)
    or is_hard_jump(spot, sessions)
    or is_confusing_spot(spot, sessions)
    or is_quitting_spot(spot, sessions)
}

spec fn is_hard_spot(spot: Spot, sessions: [Session], level: Level) -> Bool {
  spot.trouble is :hard(failures, attempts)
    and failures == failures_in(spot.span, sessions)
    and attempts == attempts_in(spot.span, sessions, level)
    and 3 <= failures <= attempts <= 5 * failures
    and spot.span.right - spot.span.left <= 6000
}

spec fn is_hard_jump(spot: Spot, sessions: [Session]) -> Bool {
  spot.trouble is :hard_jump(ledge, misses, settled)
    and misses == misses_from(ledge, sessions)
    and settled == settled_from(ledge, sessions)
    and 3 <= misses <= settled <= 5 * misses
    and 1000 * ledge.last <= spot.span.left
    and spot.span.right < 1000 * (ledge.last + 1)
}

pub spec fn has_every_hard_jump(found: [Spot], sessions: [Session]) -> Bool {
  every ledge: Ledge {
    if misses_from(ledge, sessions) >= 3
        and 5 * misses_from(ledge, sessions) >= settled_from(ledge, sessions) {
      any spot in found { spot.trouble is :hard_jump(listed, _, _) and listed == ledge }
    }
  }
}

spec fn misses_from(ledge: Ledge, sessions: [Session]) -> Int {
  sessions.sum(
    session => session.jumps.count(jump => jump.ledge == ledge and jump.outcome is :missed(_))
  )
}

spec fn settled_from(ledge: Ledge, sessions: [Session]) -> Int {
  sessions.sum(
    session => session.jumps.count(jump => jump.ledge == ledge and jump.outcome is not :unsettled)
  )
}

spec fn is_confusing_spot(spot: Spot, sessions: [Session]) -> Bool {
  spot.trouble is :confusing(_)
    and is_wandered_at(spot.middle.x, sessions)
    and spot.span.left <= spot.middle.x <= spot.span.right
    and min(2, spot.visitors) <= spot.testers
    and spot.visitors <= 10 * spot.testers
}

spec fn is_quitting_spot(spot: Spot, sessions: [Session]) -> Bool {
  spot.trouble is :quitting(_)
    and spot.testers == sessions.count(session => quits_at(session, spot.span))
    and spot.testers > 0
    and spot.span.right - spot.span.left <= 10_000
}

spec fn failures_in(span: Span, sessions: [Session]) -> Int {
  sessions.sum(session => session.attempts.count(attempt => fails_at(attempt, span)))
}

spec fn fails_at(attempt: Attempt, span: Span) -> Bool {
  attempt.outcome is :died | :restarted
    and span.left <= attempt.path[attempt.path.size - 1].point.x <= span.right
}

spec fn attempts_in(span: Span, sessions: [Session], level: Level) -> Int {
  sessions.sum(session => session.attempts.count(attempt => counts_at(attempt, span, level)))
}

// An attempt that was cut off without getting past says nothing of how hard the place is.
spec fn counts_at(attempt: Attempt, span: Span, level: Level) -> Bool {
  comes_to(attempt, span) and (attempt.outcome != :cut_off or gets_past(attempt, span, level))
}

// An attempt may pass over a narrow span between two of its positions.
spec fn comes_to(attempt: Attempt, span: Span) -> Bool {
  any sample in attempt.path { sample.point.x >= span.left }
    and any sample in attempt.path { sample.point.x <= span.right }
}

spec fn gets_past(attempt: Attempt, span: Span, level: Level) -> Bool {
  end = attempt.path[attempt.path.size - 1].point.x
  attempt.outcome == :finished
    or any checkpoint in level.checkpoints {
      checkpoint > span.right
        and attempt.path[0].point.x < checkpoint - 2000
        and any sample in attempt.path { sample.point.x >= checkpoint }
    }
    or (any sample in attempt.path { sample.point.x > span.right + 2000 }
      and not (span.left <= end <= span.right))
}

spec fn is_wandered_at(x: Int, sessions: [Session]) -> Bool {
  any session in sessions {
    any wander in session.wanders { wander.span.left <= x <= wander.span.right }
  }
}

pub spec fn quits_at(session: Session, span: Span) -> Bool {
  session.ending == :quit and span.left <= session.last_point.x <= span.right
}

pub spec fn has_every_quit(found: [Spot], sessions: [Session]) -> Bool {
  every session in sessions {
    if session.ending == :quit {
      any spot in found {
        spot.trouble is :quitting(_) and quits_at(session, spot.span)
      }
    }
  }
}

// A log that's cut off isn't a quit, and the attempt that it cuts off isn't a failure.
pub proof fn a_crash_makes_no_spot(spot: Spot, sessions: [Session], level: Level) {
  require is_true(spot, sessions, level)
    and every session in sessions { session.ending == :cut_off }
  claim spot.trouble is not :quitting(_)
  claim if sessions.all(session => session.attempts.all(each => each.outcome == :cut_off)) {
    spot.trouble is not :hard(_, _)
  }
}
