// Finds the trouble spots: places that are hard, places that confuse and places where people quit.
import ./attempts { Outcome }
import ./clusters { Cluster, Mark }
import ./geometry { Point, Span, tile }
import ./session { Session }
import ./statistics { median }
import ./wandering { Wander }

const hard_width = 6 * tile
const confusing_width = 12 * tile
const quitting_width = 10 * tile

pub type Trouble =
  | hard(failures: Size, attempts: Size)
  | confusing(typical_time: Duration)
  | quitting(after_dying: Size)

pub data Spot {
  trouble: Trouble,
  span: Span,
  middle: Point,
  // How many testers had this trouble here, and how many got this far.
  testers: Size,
  visitors: Size,
}

// Returns the spots from left to right.
pub fn find(sessions: [Session]) -> List<Spot> {
  (hard_spots(sessions) + confusing_spots(sessions) + quitting_spots(sessions)).sorted_by(
    spot => spot.middle.x
  )
}

// The shares keep a large playtest from having a spot wherever a few people slipped.
fn is_hard(failures: Size, attempts: Size) -> Bool { failures >= 3 and failures * 5 >= attempts }

fn is_confusing(testers: Size, visitors: Size) -> Bool {
  testers >= min(2, visitors) and testers * 10 >= visitors
}

fn hard_spots(sessions: [Session]) -> List<Spot> {
  var marks = List<Mark<Outcome>>()
  for tester, session in sessions {
    for attempt in session.attempts {
      if attempt.outcome is :died | :restarted {
        marks.push(Mark { point: attempt.last_point(), tester, detail: attempt.outcome })
      }
    }
  }

  clusters.find(marks, hard_width).filter_map(cluster => {
    span = cluster.span()
    tries = sessions.sum(session => session.attempts.count(each => each.extent.overlaps(span)))
    if not is_hard(cluster.marks.size, tries) { return none }
    spot_of(cluster, :hard(cluster.marks.size, tries), span, sessions)
  })
}

fn confusing_spots(sessions: [Session]) -> List<Spot> {
  var marks = List<Mark<Wander>>()
  for tester, session in sessions {
    for wander in session.wanders {
      point = Point { x: wander.span.middle(), y: wander.turns[0].y }
      marks.push(Mark { point, tester, detail: wander })
    }
  }

  clusters.find(marks, confusing_width).filter_map(cluster => {
    // Medians keep one tester who roamed the whole level from stretching the spot.
    wanders = cluster.marks.map(mark => mark.detail)
    ground = Span {
      left: median(wanders.map(wander => wander.span.left)),
      right: median(wanders.map(wander => wander.span.right)),
    }

    time = Duration.from_ms(median(wanders.map(wander => wander.duration.ms())))
    spot = spot_of(cluster, :confusing(time), ground.union(cluster.span()), sessions)
    if is_confusing(spot.testers, spot.visitors) { spot } else { none }
  })
}

// Losing even one tester is worth a look, so every quit is in a spot.
fn quitting_spots(sessions: [Session]) -> List<Spot> {
  var marks = List<Mark<Outcome?>>()
  for tester, session in sessions {
    if session.ending is :quit {
      marks.push(Mark {
        point: session.last_point,
        tester,
        detail: session.attempts.last()?.outcome,
      })
    }
  }

  clusters.find(marks, quitting_width).map(cluster => {
    after_dying = cluster.marks.count(mark => mark.detail is some(:died))
    spot_of(cluster, :quitting(after_dying), cluster.span(), sessions)
  })
}

fn spot_of<T>(cluster: Cluster<T>, trouble: Trouble, span: Span, sessions: [Session]) -> Spot {
  Spot {
    trouble,
    span,
    middle: cluster.middle(),
    testers: cluster.tester_count(),
    visitors: sessions.count(session => session.furthest() >= span.left),
  }
}
