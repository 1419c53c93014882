import ./scripts { gap_level }

const near_platform = Ledge { row: 5, first: 26, last: 29 }

test "a ledge is broken by a gap, or by ground or a platform above it, and by nothing else" {
  level = Level.read("S^%#.=..F\n##=####.==#")
  expect level.ledges.map(row => row.map(ledge => (ledge.first, ledge.last)))
    == [[(3, 3), (5, 5)], [(0, 2), (4, 4), (6, 6), (8, 10)]]
}

test "a position is on a ledge in its columns, from a tile above its top to a quarter below" {
  on = Point { x: each(26_000, 29_999), y: each(4000, 4500, 5000, 5001, 5250) }
  expect under(on, gap_level()) == near_platform
  expect under(Point { ..on, x: each(25_999, 30_000) }, gap_level()) is none
  expect under(Point { ..on, y: each(3999, 5251) }, gap_level()) is none
}

test "a position above the map can be on its top row, but one beside or below it is on nothing" {
  level = Level.read("#SF\n###")
  expect under(Point { x: 0, y: each(-1000, -1, 0) }, level) == Ledge { row: 0, first: 0, last: 0 }
  (x, y) = each((-1, -500), (0, -1001), (3000, 500), (1500, 2000))
  expect under(Point { x, y }, level) is none
}

test "a target begins after a gap of 1 to 8 columns, and is at most 4 rows higher" {
  expect near_platform.has_target_down_to(7, gap_level(each(31, 38), each(1, 5, 7)))
  expect not near_platform.has_target_down_to(7, gap_level(each(27, 30, 39), 3))
  expect not near_platform.has_target_down_to(7, gap_level(34, each(0, 8)))
}
