// A hard jump is a ledge with 3 or more misses, which are at least a fifth of its settled jumps.
part of spots

spec fn is_hard_jump(spot: Spot, sessions: [Session]) -> Bool {
  spot.trouble is :hard_jump(ledge, misses, settled)
    and misses == misses_from(ledge, sessions)
    and settled == settled_from(ledge, sessions)
    and 3 <= misses <= settled <= 5 * misses
    and 1000 * ledge.last <= spot.span.left
    and spot.span.right < 1000 * (ledge.last + 1)
}

pub spec fn has_every_hard_jump(found: [Spot], sessions: [Session]) -> Bool {
  every ledge: Ledge {
    if misses_from(ledge, sessions) >= 3
        and 5 * misses_from(ledge, sessions) >= settled_from(ledge, sessions) {
      any spot in found { spot.trouble is :hard_jump(listed, _, _) and listed == ledge }
    }
  }
}

spec fn misses_from(ledge: Ledge, sessions: [Session]) -> Int {
  sessions.sum(
    session => session.jumps.count(jump => jump.ledge == ledge and jump.outcome is :missed(_))
  )
}

spec fn settled_from(ledge: Ledge, sessions: [Session]) -> Int {
  sessions.sum(
    session => session.jumps.count(jump => jump.ledge == ledge and jump.outcome is not :unsettled)
  )
}

// One tester's jump, without its path.
data Try { ledge: Ledge, tester: Size, outcome: JumpOutcome }

fn hard_jumps(sessions: [Session]) -> List<Spot> {
  claim every spot in result { is_hard_jump(spot, sessions) }
  claim has_every_hard_jump(result, sessions)

  all = tries_in(sessions)
  by_ledge = all.group_by(each => each.ledge)
  prove every ledge, tries in by_ledge { are_tries_from(ledge, tries, sessions) } by {
    prove identical(tries, all.filter(each => each.ledge == ledge))
  }

  prove every ledge: Ledge { misses_from(ledge, sessions) == 0 or by_ledge.has(ledge) }
  by_ledge.filter_map((ledge, tries) => hard_jump(ledge, tries))
}

fn tries_in(sessions: [Session]) -> List<Try> {
  claim every ledge: Ledge {
    result.count(each => each.ledge == ledge and each.outcome is :missed(_))
        == misses_from(ledge, sessions)
      and result.count(each => each.ledge == ledge and each.outcome is not :unsettled)
        == settled_from(ledge, sessions)
  }

  var tries = List<Try>()
  for tester, session in sessions {
    tries.append(session.jumps.map(jump => Try {
      ledge: jump.ledge,
      tester,
      outcome: jump.outcome,
    }))
  }

  tries
}

fn hard_jump(ledge: Ledge, tries: [Try]) -> Spot? {
  spec missed = tries.count(each => each.outcome is :missed(_))
  spec judged = tries.count(each => each.outcome is not :unsettled)
  claim (result is not none) == (missed >= 3 and 5 * missed >= judged)
  claim if result is some(spot) {
    spot.trouble == :hard_jump(ledge, missed, judged) and missed <= judged
  }

  misses = tries.filter(each => each.outcome is :missed(_))
  settled = tries.count(each => each.outcome is not :unsettled)
  if not is_hard(misses.size, settled) { return none }
  span = ledge.last_column()
  Spot {
    trouble: :hard_jump(ledge, misses.size, settled),
    span,
    middle: Point { x: span.middle(), y: ledge.row * tile },
    testers: Set.of(misses.map(each => each.tester)).size,
    visitors: Set.of(tries.map(each => each.tester)).size,
  }
}

spec fn are_tries_from(ledge: Ledge, tries: [Try], sessions: [Session]) -> Bool {
  tries.count(each => each.outcome is :missed(_)) == misses_from(ledge, sessions)
    and tries.count(each => each.outcome is not :unsettled) == settled_from(ledge, sessions)
}
