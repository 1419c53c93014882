// A level, its sessions, and all that's worked out from them.
import ./geometry { Span }
import ./level { Level }
import ./sections { Section, Tally }
import ./session { Session }
import ./spots { Spot }

pub data SectionReport { section: Section, tally: Tally, wanders: Size, quits: Size }

pub type Playtest {
  pub readonly title: Text,
  pub readonly level: Level,
  pub readonly sessions: List<Session>,
  pub readonly sections: List<SectionReport>,
  pub readonly spots: List<Spot>,
}

pub fn Playtest.new(title: Str, take level: Level, take sessions: List<Session>) -> Playtest {
  reports = sections.sections_of(level).map(section => report_on(section, sessions))
  Playtest { title, sections: reports, spots: spots.find(sessions), level, sessions }
}

fn report_on(section: Section, sessions: [Session]) -> SectionReport {
  SectionReport {
    section,
    tally: section.tally(sessions),
    wanders: sessions.sum(
      session => session.wanders.count(each => section.has(each.span.middle()))
    ),
    quits: sessions.count(session => session.ending is :quit and section.has(session.last_point.x)),
  }
}

// Returns the highest and lowest points of the map that testers came through in a span, or the
// map's top and bottom if there are none.
pub fn Playtest.heights_within(self, span: Span) -> (Int, Int) {
  var top = @level.height(), bottom = 0
  for session in @sessions {
    for attempt in session.attempts {
      if not attempt.extent.overlaps(span) { continue }
      for sample in attempt.path {
        if span.has(sample.point.x) {
          (top, bottom) = (min(top, sample.point.y), max(bottom, sample.point.y))
        }
      }
    }
  }

  if top > bottom { (0, @level.height()) } else { (max(top, 0), min(bottom, @level.height())) }
}
