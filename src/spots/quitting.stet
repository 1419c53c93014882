// A quitting spot has quits within 10 tiles. Losing even one tester is worth a look, so every quit
// is in one.
part of spots

const quitting_width = 10 * tile

spec fn is_quitting_spot(spot: Spot, sessions: [Session]) -> Bool {
  spot.trouble is :quitting(_)
    and spot.testers == sessions.count(session => quits_at(session, spot.span))
    and spot.testers > 0
    and spot.span.right - spot.span.left <= 10_000
}

pub spec fn has_every_quit(found: [Spot], sessions: [Session]) -> Bool {
  every session in sessions {
    if session.ending == :quit {
      any spot in found {
        spot.trouble is :quitting(_) and quits_at(session, spot.span)
      }
    }
  }
}

pub spec fn quits_at(session: Session, span: Span) -> Bool {
  session.ending == :quit and span.left <= session.last_point.x <= span.right
}

fn quitting_spots(sessions: [Session]) -> List<Spot> {
  claim every spot in result { is_quitting_spot(spot, sessions) }
  claim has_every_quit(result, sessions)

  marks = quit_marks(sessions)
  spec all = marks
  found = clusters.find(marks, quitting_width)
  prove every cluster in found { is_quitting(cluster, sessions) } by {
    quits_cluster(cluster, all, sessions)
  }

  prove every session in sessions {
    if session.ending == :quit {
      any cluster in found { clusters.covers(cluster, session.last_point.x) }
    }
  }

  found.map(cluster => quitting_spot(cluster, sessions))
}

fn quit_marks(sessions: [Session]) -> List<Mark<Outcome?>> {
  claim are_quit_marks(result, sessions)

  var marks = List<Mark<Outcome?>>()
  for tester, session in sessions {
    invariant every mark in marks { mark.tester < tester }

    if session.ending is :quit {
      marks.push(Mark {
        point: session.last_point,
        tester,
        detail: session.attempts.last()?.outcome,
      })
    }
  }

  marks
}

fn quitting_spot(cluster: Cluster<Outcome?>, sessions: [Session]) -> Spot {
  proved require is_quitting(cluster, sessions)
  claim result.span == clusters.span_of(cluster) and is_quitting_spot(result, sessions)

  after_dying = cluster.marks.count(mark => mark.detail is some(:died))
  spot_of(cluster, :quitting(after_dying), cluster.span(), sessions)
}

// Whether there's one mark for each tester who quit, at the place where they did.
spec fn are_quit_marks(marks: [Mark<Outcome?>], sessions: [Session]) -> Bool {
  marks.all_distinct(mark => mark.tester)
    and every session in sessions {
      if session.ending == :quit {
        any mark in marks { mark.point == session.last_point }
      }
    }
    and every span: Span {
      marks.count(mark => span.has(mark.point.x))
        == sessions.count(session => quits_at(session, span))
    }
}

spec fn is_quitting(cluster: Cluster<Outcome?>, sessions: [Session]) -> Bool {
  0 <= cluster.marks[cluster.marks.size - 1].point.x - cluster.marks[0].point.x <= 10_000
    and cluster.marks.all_distinct(mark => mark.tester)
    and cluster.marks.size
      == sessions.count(session => quits_at(session, clusters.span_of(cluster)))
}

proof fn quits_cluster(cluster: Cluster<Outcome?>, marks: [Mark<Outcome?>], sessions: [Session]) {
  require clusters.is_cluster_of(cluster, marks, quitting_width) and are_quit_marks(marks, sessions)
  claim is_quitting(cluster, sessions)

  clusters.has_its_marks(cluster, marks, quitting_width)
  clusters.has_each_tester_once(cluster, marks, quitting_width)
}
