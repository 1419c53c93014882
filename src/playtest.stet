// A level, its sessions, and all that's worked out from them.
part proofs/playtest

import ./geometry { Span }
import ./level { Level }
import ./sections { Section, Tally }
import ./session { Session }
import ./spots { Spot }
import ./time_limit { Seconds }
import ./wandering { Wander }

pub data SectionReport { section: Section, tally: Tally, misses: Size, wanders: Size, quits: Size }

pub type Playtest {
  pub readonly title: Text,
  pub readonly level: Level,
  pub readonly sessions: List<Session>,
  // How much of each session is shown, if it isn't all of it.
  pub readonly limit: Seconds?,
  pub readonly sections: List<SectionReport>,
  pub readonly spots: List<Spot>,
}
  claim sections.are_sections_of(@sections.map(report => report.section), @level)
  claim every report in @sections { is_report_of(report, @sessions) }
  claim every spot in @spots { spots.is_spot_of(spot, @sessions, @level) }
  claim spots.has_every_quit(@spots, @sessions)
  claim spots.has_every_hard_jump(@spots, @sessions)

// Whether the report's numbers are those of its section, over all of these sessions.
spec fn is_report_of(report: SectionReport, sessions: [Session]) -> Bool {
  sections.is_tally_of(report.tally, report.section, sessions)
    and report.misses == sessions.sum(session => misses_in(session, report.section))
    and report.wanders == sessions.sum(session => wanders_in(session, report.section))
    and report.quits == sessions.count(session => quits_in(session, report.section))
}

spec fn misses_in(session: Session, section: Section) -> Int {
  session.jumps.count(jump => jump.outcome is :missed(_) and section.has(jump.path[0].point.x))
}

spec fn wanders_in(session: Session, section: Section) -> Int {
  session.wanders.count(wander => section.has(middle_of(wander)))
}

spec fn middle_of(wander: Wander) -> Int {
  wander.span.left + (wander.span.right - wander.span.left) / 2
}

spec fn quits_in(session: Session, section: Section) -> Bool {
  session.ending == :quit and section.has(session.last_point.x)
}

pub fn Playtest.new(
  title: Str,
  take level: Level,
  take sessions: List<Session>,
  limit: Seconds? = none,
) -> Playtest {
  claim result.level == old level and result.sessions == old sessions
  claim result.spots == spots.find(old sessions, old level)

  reports = sections.sections_of(level).map(section => report_on(section, sessions))
  Playtest { title, sections: reports, spots: spots.find(sessions, level), level, sessions, limit }
}

fn report_on(section: Section, sessions: [Session]) -> SectionReport {
  claim result.section == section and is_report_of(result, sessions)

  SectionReport {
    section,
    tally: section.tally(sessions),
    misses: sessions.sum(
      session => session.jumps.count(jump => jump.is_miss() and section.has(jump.takeoff().x))
    ),
    wanders: sessions.sum(
      session => session.wanders.count(each => section.has(each.span.middle()))
    ),
    quits: sessions.count(session => session.ending is :quit and section.has(session.last_point.x)),
  }
}

// Returns the highest and lowest points of the map that testers came through in a span, or the
// map's top and bottom if there are none.
pub fn Playtest.heights_within(self, span: Span) -> (Int, Int) {
  var top = @level.height(), bottom = 0
  for session in @sessions {
    for attempt in session.attempts {
      for sample in attempt.path {
        shown = @level.nearest(sample.point.x, sample.point.y)
        if span.has(shown.x) { (top, bottom) = (min(top, shown.y), max(bottom, shown.y)) }
      }
    }
  }

  if top > bottom { (0, @level.height()) } else { (top, bottom) }
}

// The sections' rows add up: no failure, quit or wander is lost or counted twice.
pub proof fn sections_add_up(playtest: Playtest) {
  spec sessions = playtest.sessions
  claim playtest.sections.sum(report => report.tally.failed) == sessions.sum(
    session => session.attempts.count(each => each.outcome is :died | :restarted | :quit)
  )
  claim playtest.sections.sum(report => report.quits)
    == sessions.count(session => session.ending == :quit)
  claim playtest.sections.sum(report => report.wanders)
    == sessions.sum(session => session.wanders.size)

  spec all = playtest.sections.map(report => report.section)
  failures_add_up(all, playtest.level, sessions)
  quits_add_up(all, playtest.level, sessions)
  wanders_add_up(all, playtest.level, sessions)
}
