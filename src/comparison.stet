// Pairs each tester's first attempt at a place with the one that finally got past it.
import ./attempts { Attempt }
import ./geometry { Span, tile }
import ./level { Level }
import ./sections { Section, Verdict }
import ./session { Session }
import ./spots

// How far past a spot an attempt has to get, so that a slightly longer fall isn't a success.
const clearance = 2 * tile

pub type Place = section(Section) | spot(Span)

pub fn Place.span(self, level: Level) -> Span {
  match self {
    :section(section) => section.span(level)
    :spot(span) => span
  }
}

pub fn Place.judge(self, attempt: Attempt) -> Verdict {
  claim if self is :section(section) { result == section.judge(attempt) }
  claim if self is :spot(span) {
    (result != :missed) == spots.comes_to(attempt, span)
      and (result == :passed) == (spots.comes_to(attempt, span) and gets_past(attempt, span))
  }

  // A crash is never shown as a failure, and nothing else is shown as a crash.
  claim result != if attempt.outcome == :cut_off { Verdict.failed } else { Verdict.unknown }

  match self {
    :section(section) => section.judge(attempt)
    :spot(span) => judge_at_spot(span, attempt)
  }
}

fn judge_at_spot(span: Span, attempt: Attempt) -> Verdict {
  if not attempt.extent.overlaps(span) { return :missed }
  if attempt.outcome is :finished { return :passed }
  is_past = attempt.extent.right - clearance > span.right and not span.has(attempt.last_point().x)
  if is_past { :passed } else { sections.stopped(attempt) }
}

spec fn gets_past(attempt: Attempt, span: Span) -> Bool {
  end = attempt.path[attempt.path.size - 1].point.x
  attempt.outcome == :finished
    or (any sample in attempt.path { sample.point.x > span.right + 2000 }
      and not (span.left <= end <= span.right))
}

// One tester's history at a place. `first` and `success` are among the session's attempts, and
// `tries` counts those that came here, up to the success if there is one.
pub data History { first: Size, success: Size?, tries: Size }

// Returns none if the tester never came here.
pub fn Place.history(self, session: Session) -> History? {
  claim (result is none) == session.attempts.all(attempt => @judge(attempt) == :missed)
  claim if result is some(history) {
    history.first < session.attempts.size
      and @judge(session.attempts[history.first]) != :missed
      and every i in 0..history.first { @judge(session.attempts[i]) == :missed }
  }

  claim if result is some(history) {
    if history.success is some(success) {
      history.first <= success < session.attempts.size
        and @judge(session.attempts[success]) == :passed
        and every i in 0..success { @judge(session.attempts[i]) != :passed }
    } else {
      every attempt in session.attempts { @judge(attempt) != :passed }
    }
  }

  claim if result is some(history) {
    history.tries == session.attempts[..(history.success else session.attempts.size - 1) + 1].count(
      attempt => @judge(attempt) != :missed
    )
  }

  first = try session.attempts.find_where(attempt => @judge(attempt) is not :missed)
  success = session.attempts.find_where(attempt => @judge(attempt) is :passed)
  end = if success is some(last) { last + 1 } else { session.attempts.size }
  tries = session.attempts[..end].count(attempt => @judge(attempt) is not :missed)
  History { first, success, tries }
}

// A spot can be a single point, so its time includes a little on each side.
pub fn Place.time_to_cross(self, attempt: Attempt, level: Level) -> Duration {
  margin = if self is :spot(_) { clearance } else { 0 }
  time_within(attempt, @span(level).widened(margin))
}

// Returns how long an attempt spent inside a span, from when it first came in to when it last left.
fn time_within(attempt: Attempt, span: Span) -> Duration {
  path = attempt.path
  entered = path.find_where(sample => sample.point.x >= span.left) else return 0s
  last_inside = path.find_last_where(sample => sample.point.x <= span.right) else return 0s
  left = min(last_inside + 1, path.size - 1)
  Duration.from_ms(path[left].time - path[entered].time)
}
