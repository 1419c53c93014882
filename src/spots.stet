// Finds the trouble spots: places and jumps that are hard, places that confuse and places where
// people quit. Each kind has a part in src/spots, with its rule and then its code.
part spots/hard, spots/hard_jumps, spots/confusing, spots/quitting

import ./attempts { Attempt, Outcome }
import ./clusters { Cluster, Mark }
import ./geometry { Point, Span, tile }
import ./jumps { JumpOutcome }
import ./ledges { Ledge }
import ./level { Level }
import ./sections { Verdict }
import ./session { Session }
import ./statistics { median }
import ./wandering { Wander }

// How far past a spot an attempt has to get, so that a slightly longer fall isn't a success.
pub const passing_margin = 2 * tile

pub type Trouble =
  | hard(failures: Size, attempts: Size)
  | hard_jump(ledge: Ledge, misses: Size, settled: Size)
  | confusing(typical_time: Duration)
  | quitting(after_dying: Size)

pub data Spot {
  trouble: Trouble,
  span: Span,
  middle: Point,
  // How many testers had this trouble here, and how many got this far.
  testers: Size,
  visitors: Size,
}

// Returns the spots from left to right.
pub fn find(sessions: [Session], level: Level) -> List<Spot> {
  claim every spot in result { is_spot_of(spot, sessions, level) }
  claim has_every_quit(result, sessions)
  claim has_every_hard_jump(result, sessions)

  found = hard_spots(sessions, level)
    + hard_jumps(sessions)
    + confusing_spots(sessions)
    + quitting_spots(sessions)
  found.sorted_by(spot => spot.middle.x)
}

// Whether the sessions bear out what the spot says of them.
pub spec fn is_spot_of(spot: Spot, sessions: [Session], level: Level) -> Bool {
  is_hard_spot(spot, sessions, level)
    or is_hard_jump(spot, sessions)
    or is_confusing_spot(spot, sessions)
    or is_quitting_spot(spot, sessions)
}

// Hard spots and hard jumps have the same test. The share keeps a large playtest from having a spot
// wherever a few people slipped.
fn is_hard(failures: Size, attempts: Size) -> Bool { failures >= 3 and failures * 5 >= attempts }

fn spot_of<T>(cluster: Cluster<T>, trouble: Trouble, span: Span, sessions: [Session]) -> Spot {
  Spot {
    trouble,
    span,
    middle: cluster.middle(),
    testers: cluster.tester_count(),
    visitors: sessions.count(session => session.furthest() >= span.left),
  }
}

// How an attempt went at the spot that has this span.
pub fn judge(span: Span, attempt: Attempt, level: Level) -> Verdict {
  claim (result != :absent) == comes_to(attempt, span)
  claim (result == :passed) == (comes_to(attempt, span) and gets_past(attempt, span, level))

  if not attempt.extent.overlaps(span) { return :absent }
  if attempt.outcome is :finished { return :passed }
  is_past =
    attempt.extent.right - passing_margin > span.right and not span.has(attempt.last_point().x)
  if is_past or sections.clears_one_beyond(attempt, span.right, level) { return :passed }
  sections.stopped(attempt)
}

// An attempt may pass over a narrow span between two of its positions.
spec fn comes_to(attempt: Attempt, span: Span) -> Bool {
  any sample in attempt.path { sample.point.x >= span.left }
    and any sample in attempt.path { sample.point.x <= span.right }
}

spec fn gets_past(attempt: Attempt, span: Span, level: Level) -> Bool {
  end = attempt.path[attempt.path.size - 1].point.x
  attempt.outcome == :finished
    or any checkpoint in level.checkpoints {
      checkpoint > span.right
        and attempt.path[0].point.x < checkpoint - 2000
        and any sample in attempt.path { sample.point.x >= checkpoint }
    }
    or (any sample in attempt.path { sample.point.x > span.right + 2000 }
      and not (span.left <= end <= span.right))
}

// A log that's cut off isn't a quit, and the attempt that it cuts off isn't a failure.
pub proof fn a_crash_makes_no_spot(spot: Spot, sessions: [Session], level: Level) {
  require is_spot_of(spot, sessions, level)
    and every session in sessions { session.ending == :cut_off }
  claim spot.trouble is not :quitting(_)
  claim if sessions.all(session => session.attempts.all(each => each.outcome == :cut_off)) {
    spot.trouble is not :hard(_, _)
  }
}
