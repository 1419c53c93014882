// The lemmas behind the claim that the sections' rows add up.
part of playtest

proof fn failures_add_up(all: [Section], level: Level, sessions: [Session]) {
  require sections.are_sections_of(all, level)
  claim all.sum(
    section => sessions.sum(
      session => session.attempts.count(each => sections.fails_in(each, section))
    )
  )
    == sessions.sum(
      session => session.attempts.count(each => each.outcome is :died | :restarted | :quit)
    )

  prove every session in sessions {
    all.sum(section => session.attempts.count(each => sections.fails_in(each, section)))
      == session.attempts.count(each => each.outcome is :died | :restarted | :quit)
  } by {
    prove every each in session.attempts {
      all.count(section => sections.fails_in(each, section))
        == if each.outcome is :died | :restarted | :quit { 1 } else { 0 }
    } by {
      sections.a_failure_is_in_one_section(all, level, each)
    }

    swap_counts(all, session.attempts, (section, each) => sections.fails_in(each, section))
  }

  swap_sums(
    all,
    sessions,
    (section, session) => session.attempts.count(each => sections.fails_in(each, section)),
  )
}

proof fn quits_add_up(all: [Section], level: Level, sessions: [Session]) {
  require sections.are_sections_of(all, level)
  claim all.sum(section => sessions.count(session => quits_in(session, section)))
    == sessions.count(session => session.ending == :quit)

  prove every session in sessions {
    all.count(section => quits_in(session, section)) == if session.ending == :quit { 1 } else { 0 }
  } by {
    sections.a_place_is_in_one_section(all, level, session.last_point.x)
  }

  swap_counts(all, sessions, (section, session) => quits_in(session, section))
}

proof fn wanders_add_up(all: [Section], level: Level, sessions: [Session]) {
  require sections.are_sections_of(all, level)
  claim all.sum(section => sessions.sum(session => wanders_in(session, section)))
    == sessions.sum(session => session.wanders.size)

  prove every session in sessions {
    all.sum(section => wanders_in(session, section)) == session.wanders.size
  } by {
    prove every wander in session.wanders {
      all.count(section => section.has(middle_of(wander))) == 1
    } by {
      sections.a_place_is_in_one_section(all, level, middle_of(wander))
    }

    swap_counts(all, session.wanders, (section, wander) => section.has(middle_of(wander)))
  }

  swap_sums(all, sessions, (section, session) => wanders_in(session, section))
}

proof fn swap_sums<A: Exact, B: Exact>(xs: [A], ys: [B], f: fn(A, B) -> Int) {
  claim xs.sum(x => ys.sum(y => f(x, y))) == ys.sum(y => xs.sum(x => f(x, y)))
}

proof fn swap_counts<A: Exact, B: Exact>(xs: [A], ys: [B], f: fn(A, B) -> Bool) {
  claim xs.sum(x => ys.count(y => f(x, y))) == ys.sum(y => xs.count(x => f(x, y)))
}
