// A confusing spot has wanders whose middles are within 12 tiles. They're by at least a tenth of
// the testers who got that far, and by at least two unless only one did.
part of spots

const confusing_width = 12 * tile

spec fn is_confusing_spot(spot: Spot, sessions: [Session]) -> Bool {
  spot.trouble is :confusing(_)
    and is_wandered_at(spot.middle.x, sessions)
    and spot.span.left <= spot.middle.x <= spot.span.right
    and min(2, spot.visitors) <= spot.testers
    and spot.visitors <= 10 * spot.testers
}

spec fn is_wandered_at(x: Int, sessions: [Session]) -> Bool {
  any session in sessions {
    any wander in session.wanders { wander.span.left <= x <= wander.span.right }
  }
}

fn confusing_spots(sessions: [Session]) -> List<Spot> {
  claim every spot in result { is_confusing_spot(spot, sessions) }

  marks = wander_marks(sessions)
  found = clusters.find(marks, confusing_width)

  // A cluster's marks are among those that it was made from. Without this the search is long.
  prove every cluster in found { is_wandering(cluster, sessions) }

  found.filter_map(cluster => confusing_spot(cluster, sessions))
}

fn wander_marks(sessions: [Session]) -> List<Mark<Wander>> {
  claim every mark in result { is_wandered_at(mark.point.x, sessions) }

  var marks = List<Mark<Wander>>()
  for tester, session in sessions {
    for wander in session.wanders {
      point = Point { x: wander.span.middle(), y: wander.turns[0].y }
      marks.push(Mark { point, tester, detail: wander })
    }
  }

  marks
}

fn confusing_spot(cluster: Cluster<Wander>, sessions: [Session]) -> Spot? {
  proved require is_wandering(cluster, sessions)
  claim if result is some(spot) { is_confusing_spot(spot, sessions) }

  // Medians keep one tester who roamed the whole level from stretching the spot.
  wanders = cluster.marks.map(mark => mark.detail)
  ground = Span {
    left: median(wanders.map(wander => wander.span.left)),
    right: median(wanders.map(wander => wander.span.right)),
  }

  time = Duration.from_ms(median(wanders.map(wander => wander.duration.ms())))
  spot = spot_of(cluster, :confusing(time), ground.union(cluster.span()), sessions)
  if is_confusing(spot.testers, spot.visitors) { spot } else { none }
}

// The share keeps a large playtest from having a spot wherever a few people turned back.
fn is_confusing(testers: Size, visitors: Size) -> Bool {
  testers >= min(2, visitors) and testers * 10 >= visitors
}

spec fn is_wandering(cluster: Cluster<Wander>, sessions: [Session]) -> Bool {
  every mark in cluster.marks {
    is_wandered_at(mark.point.x, sessions) and clusters.covers(cluster, mark.point.x)
  }
}
