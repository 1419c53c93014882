// A level, its sessions, and all that's worked out from them.
import ./level { Level }
import ./sections { Section, Tally }
import ./session { Session }
import ./spots { Spot }

pub data SectionReport { section: Section, tally: Tally, wanders: Size, quits: Size }

pub type Playtest {
  pub readonly title: Text,
  pub readonly level: Level,
  pub readonly sessions: List<Session>,
  pub readonly sections: List<SectionReport>,
  pub readonly spots: List<Spot>,
}

pub fn Playtest.new(title: Str, take level: Level, take sessions: List<Session>) -> Playtest {
  reports = sections.sections_of(level).map(section => report_on(section, sessions))
  Playtest { title, sections: reports, spots: spots.find(sessions), level, sessions }
}

fn report_on(section: Section, sessions: [Session]) -> SectionReport {
  SectionReport {
    section,
    tally: section.tally(sessions),
    wanders: sessions.sum(
      session => session.wanders.count(each => section.has(each.span.middle()))
    ),
    quits: sessions.count(session => session.ending is :quit and section.has(session.last_point.x)),
  }
}
