// A hard spot has 3 or more deaths or restarts by hand within 6 tiles. They're at least a fifth of
// the attempts that came there, less any that were cut off without getting past.
part of spots

const hard_width = 6 * tile

spec fn is_hard_spot(spot: Spot, sessions: [Session], level: Level) -> Bool {
  spot.trouble is :hard(failures, attempts)
    and failures == failures_in(spot.span, sessions)
    and attempts == attempts_in(spot.span, sessions, level)
    and 3 <= failures <= attempts <= 5 * failures
    and spot.span.right - spot.span.left <= 6000
}

spec fn failures_in(span: Span, sessions: [Session]) -> Int {
  sessions.sum(session => session.attempts.count(attempt => fails_at(attempt, span)))
}

spec fn fails_at(attempt: Attempt, span: Span) -> Bool {
  attempt.outcome is :died | :restarted
    and span.left <= attempt.path[attempt.path.size - 1].point.x <= span.right
}

spec fn attempts_in(span: Span, sessions: [Session], level: Level) -> Int {
  sessions.sum(session => session.attempts.count(attempt => counts_at(attempt, span, level)))
}

// An attempt that was cut off without getting past says nothing of how hard the place is.
spec fn counts_at(attempt: Attempt, span: Span, level: Level) -> Bool {
  comes_to(attempt, span) and (attempt.outcome != :cut_off or gets_past(attempt, span, level))
}

fn hard_spots(sessions: [Session], level: Level) -> List<Spot> {
  claim every spot in result { is_hard_spot(spot, sessions, level) }

  marks = failure_marks(sessions)
  spec all = marks
  found = clusters.find(marks, hard_width)
  prove every cluster in found {
    cluster.marks.size == failures_in(clusters.span_of(cluster), sessions)
  } by {
    clusters.has_its_marks(cluster, all, hard_width)
  }

  found.filter_map(cluster => hard_spot(cluster, sessions, level))
}

fn failure_marks(sessions: [Session]) -> List<Mark<Outcome>> {
  claim every span: Span {
    result.count(mark => span.has(mark.point.x)) == failures_in(span, sessions)
  }

  var marks = List<Mark<Outcome>>()
  for tester, session in sessions {
    for at, attempt in session.attempts {
      invariant every span: Span {
        marks.count(mark => span.has(mark.point.x))
          == failures_in(span, sessions[..tester])
            + session.attempts[..at].count(each => fails_at(each, span))
      }

      if attempt.outcome is :died | :restarted {
        marks.push(Mark { point: attempt.last_point(), tester, detail: attempt.outcome })
      }
    }
  }

  marks
}

fn hard_spot(cluster: Cluster<Outcome>, sessions: [Session], level: Level) -> Spot? {
  proved require cluster.marks.size == failures_in(clusters.span_of(cluster), sessions)
  proved require clusters.span_of(cluster).width() <= 6000
  claim (result is not none)
    == (cluster.marks.size >= 3
      and 5 * cluster.marks.size >= attempts_in(clusters.span_of(cluster), sessions, level))
  claim if result is some(spot) { is_hard_spot(spot, sessions, level) }

  span = cluster.span()
  tries = sessions.sum(session => session.attempts.count(each => is_judged(span, each, level)))
  proof failures_came_there(span, sessions, level)
  if not is_hard(cluster.marks.size, tries) { return none }
  spot_of(cluster, :hard(cluster.marks.size, tries), span, sessions)
}

// Whether the attempt passed or failed there. Only a cut-off one needs its verdict worked out,
// which matters since every attempt is tried against every cluster.
fn is_judged(span: Span, attempt: Attempt, level: Level) -> Bool {
  if attempt.outcome is :cut_off { return judge(span, attempt, level) is :passed }
  attempt.extent.overlaps(span)
}

proof fn failures_came_there(span: Span, sessions: [Session], level: Level) {
  claim failures_in(span, sessions) <= attempts_in(span, sessions, level)
  claim attempts_in(span, sessions, level)
    == sessions.sum(session => session.attempts.count(each => is_judged(span, each, level)))
}
