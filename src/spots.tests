import ./games { Tester, made_up_testers, gap_playtest_from_testers, verdict_on }
import ./jump_model
import ./scripts { flat_level, flat_session_from_script, gap_level }

fn spots_in(scripts: [Str]) -> List<Spot> {
  find(scripts.map(script => flat_session_from_script(script)), flat_level())
}

fn troubles_in(scripts: [Str]) -> List<Trouble> { spots_in(scripts).map(spot => spot.trouble) }

const finisher = "1 60 finish"

test "hard, confusing and quitting places are told apart, from left to right" {
  spots = spots_in([
    "1 10 death restart 1 11 death restart 1 35 25 35 25 50 quit",
    "1 12 restart 1 34 26 34 26 60 finish",
    "1 5",
  ])
  expect spots.map(spot => spot.trouble) == [:hard(3, 5), :confusing(3s), :quitting(0)]
  expect spots.map(spot => spot.middle.x / tile) == [11, 30, 50]
  expect spots.map(spot => (spot.testers, spot.visitors)) == [(2, 2), (2, 2), (1, 2)]
}

test "a hard spot takes three failures, and a fifth of the attempts that got there" {
  deaths = "1 10 death restart ".repeat(3)
  expect troubles_in(["1 10 death restart 1 10 death"]).is_empty()
  expect troubles_in([deaths] + List.filled(12, finisher)) == [:hard(3, 15)]
  expect troubles_in([deaths] + List.filled(13, finisher)).is_empty()
}

test "attempts that began after a hard spot don't water it down" {
  script = "1 10 death restart ".repeat(3) + "1 21 restart 20 60 finish"
  expect troubles_in([script]) == [:hard(3, 4)]
}

test "a confusing spot takes two testers if two got there, and a tenth of those who did" {
  lost = "1 35 25 35 25 60 finish"
  expect troubles_in([lost, "1 5"]) == [:confusing(3s)]
  expect troubles_in([lost, finisher]).is_empty()
  expect troubles_in([lost, lost] + List.filled(18, finisher)) == [:confusing(3s)]
  expect troubles_in([lost, lost] + List.filled(19, finisher)).is_empty()
}

test "quitting after a death is placed at the death" {
  [spot] = spots_in(["1 15 death restart 1 quit", "1 14 quit"]) else panic("there's one")
  expect spot.trouble == :quitting(1) and spot.span == Span { left: 14 * tile, right: 15 * tile }
}

test "cut-off logs make no spot" { expect spots_in(List.filled(5, "1 15")).is_empty() }

test "a tester who quit without moving is at the start" {
  expect spots_in(["quit"]).map(spot => (spot.middle.x, spot.testers, spot.visitors))
    == [(1500, 1, 1)]
}

// Takes the stretch with the most things in it, the leftmost on a tie, until none are left.
fn groups_of<T: Copy>(things: [(Int, T)], width: Int) -> List<List<(Int, T)>> {
  var left = things.sorted_by(((x, _)) => x), groups = List<List<(Int, T)>>()
  while not left.is_empty() {
    var best = List<(Int, T)>()
    for (start, _) in left {
      group = left.filter(((x, _)) => start <= x <= start + width)
      if group.size > best.size { best = group }
    }

    left.retain(((x, _)) => x < best[0].0 or x > best[best.size - 1].0)
    groups.push(best)
  }

  groups
}

// A spot, without the height of its middle.
data Finding { trouble: Trouble, span: Span, middle: Int, testers: Int, visitors: Int }

// Each thing in the group is a place, and the tester that it happened to.
fn finding_of(trouble: Trouble, span: Span, group: [(Int, Size)], testers: [Tester]) -> Finding {
  Finding {
    trouble,
    span,
    middle: group[group.size / 2].0,
    testers: Set.of(group.map(((_, who)) => who)).size,
    visitors: testers.count(tester => {
      tester.last_seen().x >= span.left or tester.plays.any(play => play.rightmost() >= span.left)
    }),
  }
}

fn span_of<T>(group: [(Int, T)]) -> Span {
  Span { left: group[0].0, right: group[group.size - 1].0 }
}

fn hard_findings(testers: [Tester]) -> List<Finding> {
  var ends = List<(Int, Size)>()
  for who, tester in testers {
    for play in tester.plays {
      if play.outcome is :died | :restarted { ends.push((play.end().x, who)) }
    }
  }

  plays = testers.flat_map(tester => tester.plays)
  groups_of(ends, 6000).filter_map(group => {
    span = span_of(group)
    judged = plays.count(play => verdict_on(play, :spot(span)) is :passed | :failed)
    if group.size < 3 or group.size * 5 < judged { return none }
    finding_of(:hard(group.size, judged), span, group, testers)
  })
}

fn jump_findings(testers: [Tester]) -> List<Finding> {
  jump_model.ledges_of(gap_level()).filter_map(ledge => {
    tries = testers.map(tester => tester.tries_at(:ledge(ledge)).map(((_, verdict)) => verdict))
    misses = tries.sum(own => own.count(verdict => verdict is :failed))
    settled = misses + tries.sum(own => own.count(verdict => verdict is :passed))
    if misses < 3 or misses * 5 < settled { return none }
    Finding {
      trouble: :hard_jump(ledge, misses, settled),
      span: Span { left: ledge.last * 1000, right: ledge.last * 1000 + 999 },
      middle: ledge.last * 1000 + 499,
      testers: tries.count(own => own.has(:failed)),
      visitors: tries.count(own => not own.is_empty()),
    }
  })
}

fn upper_middle(numbers: [Int]) -> Int { numbers.sorted()[numbers.size / 2] }

// The wanders are the sessions' own, which are proved.
fn confusing_findings(testers: [Tester], sessions: [Session]) -> List<Finding> {
  var middles = List<(Int, (Size, Wander))>()
  for who, session in sessions {
    for wander in session.wanders {
      middles.push(((wander.span.left + wander.span.right).floor_div(2), (who, wander)))
    }
  }

  groups_of(middles, 12_000).filter_map(group => {
    wanders = group.map(((_, (_, wander))) => wander)
    span = Span {
      left: min(span_of(group).left, upper_middle(wanders.map(wander => wander.span.left))),
      right: max(span_of(group).right, upper_middle(wanders.map(wander => wander.span.right))),
    }

    time = Duration.from_ms(upper_middle(wanders.map(wander => wander.duration.ms())))
    found = finding_of(:confusing(time), span, group.map(((x, (who, _))) => (x, who)), testers)
    is_shared = found.testers >= 2 or found.visitors == 1
    if is_shared and found.testers * 10 >= found.visitors { found } else { none }
  })
}

fn quitting_findings(testers: [Tester]) -> List<Finding> {
  var quits = List<(Int, Size)>()
  for who, tester in testers {
    if tester.ending is :quit { quits.push((tester.last_seen().x, who)) }
  }

  groups_of(quits, 10_000).map(group => {
    after_dying = group.count(((_, who)) => testers[who].plays.last()?.outcome == some(:died))
    finding_of(:quitting(after_dying), span_of(group), group, testers)
  })
}

type ClassSize = Int where 1 <= it <= 12

test "the spots agree with a plain model of what was played" (seed: u64, count: ClassSize) {
  testers = made_up_testers(seed, count)
  playtest = gap_playtest_from_testers(testers)
  expected = hard_findings(testers)
    + jump_findings(testers)
    + confusing_findings(testers, playtest.sessions)
    + quitting_findings(testers)
  found = playtest.spots.map(spot => Finding {
    trouble: spot.trouble,
    span: spot.span,
    middle: spot.middle.x,
    testers: spot.testers,
    visitors: spot.visitors,
  })

  expect found == expected.sorted_by(finding => finding.middle)
  expect found.all(finding => 1 <= finding.testers <= finding.visitors)
}

test "each kind of spot is as wide as its limit, and no wider" {
  deaths = "1 10 death restart 1 10 death restart 1"
  expect troubles_in(["{deaths} 16 death"]) == [:hard(3, 3)]
  expect troubles_in(["{deaths} 17 death"]).is_empty()

  lost = "1 15 9 15 9 60 finish"
  expect troubles_in([lost, "1 27 21 27 21 60 finish"]) == [:confusing(3s)]
  expect troubles_in([lost, "1 28 22 28 22 60 finish"]).is_empty()

  expect troubles_in(["1 10 quit", "1 20 quit"]).size == 1
  expect troubles_in(["1 10 quit", "1 21 quit"]).size == 2
}

test "a crash takes nothing from the deaths before it, and only counts if it got past" {
  deaths = "1 10 death restart ".repeat(3)
  expect troubles_in([deaths + each("1 10", "1 12", "1 15 10", "1 11 5")]) == [:hard(3, 3)]
  expect troubles_in([deaths + each("1 13", "1 15 5")]) == [:hard(3, 4)]
}

test "a crash at the checkpoint just beyond a spot has got past it" {
  expect troubles_in(["1 19 death restart ".repeat(3) + "1 20"]) == [:hard(3, 4)]
}
