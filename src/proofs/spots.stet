// The lemmas behind the claims about trouble spots.
part of spots

proof fn failures_came_there(span: Span, sessions: [Session], level: Level) {
  claim failures_in(span, sessions) <= attempts_in(span, sessions, level)
  claim attempts_in(span, sessions, level)
    == sessions.sum(session => session.attempts.count(each => is_judged(span, each, level)))
}

spec fn are_tries_from(ledge: Ledge, tries: [Try], sessions: [Session]) -> Bool {
  tries.count(each => each.outcome is :missed(_)) == misses_from(ledge, sessions)
    and tries.count(each => each.outcome is not :unsettled) == settled_from(ledge, sessions)
}

spec fn is_wandering(cluster: Cluster<Wander>, sessions: [Session]) -> Bool {
  every mark in cluster.marks {
    is_wandered_at(mark.point.x, sessions) and clusters.covers(cluster, mark.point.x)
  }
}

// Whether there's one mark for each tester who quit, at the place where they did.
spec fn are_quit_marks(marks: [Mark<Outcome?>], sessions: [Session]) -> Bool {
  marks.all_distinct(mark => mark.tester)
    and every session in sessions {
      if session.ending == :quit {
        any mark in marks { mark.point == session.last_point }
      }
    }
    and every span: Span {
      marks.count(mark => span.has(mark.point.x))
        == sessions.count(session => quits_at(session, span))
    }
}

spec fn is_quitting(cluster: Cluster<Outcome?>, sessions: [Session]) -> Bool {
  0 <= cluster.marks[cluster.marks.size - 1].point.x - cluster.marks[0].point.x <= 10_000
    and cluster.marks.all_distinct(mark => mark.tester)
    and cluster.marks.size
      == sessions.count(session => quits_at(session, clusters.span_of(cluster)))
}

proof fn quits_cluster(cluster: Cluster<Outcome?>, marks: [Mark<Outcome?>], sessions: [Session]) {
  require clusters.is_cluster_of(cluster, marks, quitting_width) and are_quit_marks(marks, sessions)
  claim is_quitting(cluster, sessions)

  clusters.has_its_marks(cluster, marks, quitting_width)
  clusters.has_each_tester_once(cluster, marks, quitting_width)
}
