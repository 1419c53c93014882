// Pairs each tester's first attempt at a place with the one that finally got past it.
import ./attempts { Attempt }
import ./geometry { Span }
import ./jumps { Jump }
import ./ledges { Ledge }
import ./level { Level }
import ./sections { Section, Verdict }
import ./session { Session }
import ./spots

pub type Place = section(Section) | spot(Span) | ledge(Ledge)

pub fn Place.span(self, level: Level) -> Span {
  match self {
    :section(section) => section.span(level)
    :spot(span) => span
    :ledge(ledge) => ledge.last_column()
  }
}

// How each of the session's attempts went here, or at a ledge, each of its jumps.
pub fn Place.verdicts(self, session: Session, level: Level) -> List<Verdict> {
  claim if self is :section(section) { result == session.attempts.map(each => section.judge(each)) }
  claim if self is :spot(span) {
    result == session.attempts.map(each => spots.judge(span, each, level))
  }

  claim if self is :ledge(ledge) { result == session.jumps.map(jump => judge_jump(ledge, jump)) }

  // A crash is never shown as a failed attempt, and no other attempt is shown as a crash.
  claim if self is not :ledge(_) {
    every i, attempt in session.attempts {
      result[i] != if attempt.outcome == :cut_off { Verdict.failed } else { Verdict.unknown }
    }
  }

  match self {
    :section(section) => session.attempts.map(each => section.judge(each))
    :spot(span) => session.attempts.map(each => spots.judge(span, each, level))
    :ledge(ledge) => session.jumps.map(jump => judge_jump(ledge, jump))
  }
}

fn judge_jump(ledge: Ledge, jump: Jump) -> Verdict {
  claim (result != :absent) == (jump.ledge == ledge)
  claim (result == :passed) == (jump.ledge == ledge and jump.outcome == :got_past)
  claim (result == :failed) == (jump.ledge == ledge and jump.outcome is :missed(_))

  if jump.ledge != ledge { return :absent }
  match jump.outcome {
    :missed(_) => :failed
    :got_past => :passed
    :unsettled => :unknown
  }
}

// One tester's history at a place. `first` and `success` are among its verdicts on their session,
// and `tries` counts those that came here, up to the success if there is one.
pub data History { first: Size, success: Size?, tries: Size }

// Returns none if the tester never came here.
pub fn Place.history(self, session: Session, level: Level) -> History? {
  spec all = @verdicts(session, level)
  claim (result is none) == all.all(verdict => verdict == :absent)
  claim if result is some(history) {
    history.first < all.size
      and all[history.first] != :absent
      and every i in 0..history.first { all[i] == :absent }
  }

  claim if result is some(history) {
    if history.success is some(success) {
      history.first <= success < all.size
        and all[success] == :passed
        and every i in 0..success { all[i] != :passed }
    } else {
      every verdict in all { verdict != :passed }
    }
  }

  claim if result is some(history) {
    history.tries
      == all[..(history.success else all.size - 1) + 1].count(verdict => verdict != :absent)
  }

  verdicts = @verdicts(session, level)
  first = try verdicts.find_where(verdict => verdict is not :absent)
  success = verdicts.find_where(verdict => verdict is :passed)
  end = if success is some(last) { last + 1 } else { verdicts.size }
  History { first, success, tries: verdicts[..end].count(verdict => verdict is not :absent) }
}

// The two sides of a comparison.
pub type Side = first | success

// One tester's try on one side, which is an attempt or a jump.
pub data Pick<T> { chosen: read T, verdict: Verdict, try_number: Size }

pub type Picks = attempts(List<Pick<Attempt>>) | jumps(List<Pick<Jump>>)

pub fn Place.picks(self, side: Side, sessions: [Session], level: Level) -> Picks {
  claim (result is :jumps(_)) == (self is :ledge(_))

  // A side has each tester's first try that belongs on it, and no other.
  claim if result is :attempts(picks) {
    picks.map(pick => (pick.chosen, pick.verdict))
      == sessions.flat_map(session => first_for(side, session.attempts, @verdicts(session, level)))
  }

  claim if result is :jumps(picks) {
    picks.map(pick => (pick.chosen, pick.verdict))
      == sessions.flat_map(session => first_for(side, session.jumps, @verdicts(session, level)))
  }

  match self {
    :section(_) | :spot(_) =>
      :attempts(sessions.filter_map(session => @pick(side, session.attempts, session, level)))
    :ledge(_) => :jumps(sessions.filter_map(session => @pick(side, session.jumps, session, level)))
  }
}

// `tries` is what the place's verdicts on this session are about.
fn Place.pick<T>(self, side: Side, tries: [T], session: Session, level: Level) -> Pick<T>? {
  claim first_for(side, tries, @verdicts(session, level))
    == if result is some(pick) { [(pick.chosen, pick.verdict)] } else { [] }

  history = try @history(session, level)
  (index, try_number) = match side {
    :first => (history.first, Size(1))
    :success => (try history.success, history.tries)
  }

  Pick { chosen: tries[index], verdict: @verdicts(session, level)[index], try_number }
}

spec fn first_for<T>(side: Side, tries: [T], verdicts: [Verdict]) -> [(T, Verdict)] {
  at = verdicts.find_where(verdict => match side {
    :first => verdict != :absent
    :success => verdict == :passed
  }) else return []

  if at < tries.size { [(tries[at], verdicts[at])] } else { [] }
}

// The testers who got to a place, by how it went. Those who never got past are `cut_off` if their
// session was, even if they had failed there before, and otherwise `stuck`.
pub data Progress {
  first_time: Size = 0,
  after_retrying: Size = 0,
  stuck: Size = 0,
  cut_off: Size = 0,
}

pub fn Progress.got_here(self) -> Int { @first_time + @after_retrying + @stuck + @cut_off }

pub fn Place.progress(self, sessions: [Session], level: Level) -> Progress {
  // Each tester who got here is in exactly one count.
  claim result.got_here() == sessions.count(session => @history(session, level) is not none)
  claim result.first_time == sessions.count(session => {
    @history(session, level) is some(history) and history.success == some(history.first)
  })

  // A crash is never blamed on the place, and nothing else is told as a crash.
  claim result.stuck
    == sessions.count(session => stops(@verdicts(session, level)) and session.ending != :cut_off)
  claim result.cut_off
    == sessions.count(session => stops(@verdicts(session, level)) and session.ending == :cut_off)

  var progress = Progress {}
  for session in sessions {
    history = @history(session, level) else continue
    match history.success {
      some(success) if success == history.first => progress.first_time += 1
      some(_) => progress.after_retrying += 1
      none if session.ending is :cut_off => progress.cut_off += 1
      none => progress.stuck += 1
    }
  }

  progress
}

// Whether the tester got to the place and never got past.
spec fn stops(verdicts: [Verdict]) -> Bool {
  any verdict in verdicts { verdict != :absent }
    and every verdict in verdicts { verdict != :passed }
}

// A spot can be a single point, so its time includes a little on each side.
pub fn Place.time_to_cross(self, attempt: Attempt, level: Level) -> Duration {
  margin = if self is :spot(_) { spots.passing_margin } else { 0 }
  time_within(attempt, @span(level).widened(margin))
}

// Returns how long an attempt spent inside a span, from when it first came in to when it last left.
fn time_within(attempt: Attempt, span: Span) -> Duration {
  path = attempt.path
  entered = path.find_where(sample => sample.point.x >= span.left) else return 0s
  last_inside = path.find_last_where(sample => sample.point.x <= span.right) else return 0s
  left = min(last_inside + 1, path.size - 1)
  Duration.from_ms(path[left].time - path[entered].time)
}
