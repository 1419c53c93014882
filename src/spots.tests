import ./scripts { session_of }

fn spots_in(scripts: [Str]) -> List<Spot> { find(scripts.map(script => session_of(script))) }

fn troubles_in(scripts: [Str]) -> List<Trouble> { spots_in(scripts).map(spot => spot.trouble) }

const finisher = "1 60 finish"

test "hard, confusing and quitting places are told apart, from left to right" {
  spots = spots_in([
    "1 10 death restart 1 11 death restart 1 35 25 35 25 50 quit",
    "1 12 restart 1 34 26 34 26 60 finish",
    "1 5",
  ])
  expect spots.map(spot => spot.trouble) == [:hard(3, 5), :confusing(3s), :quitting(0)]
  expect spots.map(spot => spot.middle.x / tile) == [11, 30, 50]
  expect spots.map(spot => (spot.testers, spot.visitors)) == [(2, 2), (2, 2), (1, 2)]
}

test "a hard spot takes three failures, and a fifth of the attempts that got there" {
  deaths = "1 10 death restart ".repeat(3)
  expect troubles_in(["1 10 death restart 1 10 death"]).is_empty()
  expect troubles_in([deaths] + List.filled(12, finisher)) == [:hard(3, 15)]
  expect troubles_in([deaths] + List.filled(13, finisher)).is_empty()
}

test "attempts that began after a hard spot don't water it down" {
  script = "1 10 death restart ".repeat(3) + "1 21 restart 20 60 finish"
  expect troubles_in([script]) == [:hard(3, 4)]
}

test "a confusing spot takes two testers if two got there, and a tenth of those who did" {
  lost = "1 35 25 35 25 60 finish"
  expect troubles_in([lost, "1 5"]) == [:confusing(3s)]
  expect troubles_in([lost, finisher]).is_empty()
  expect troubles_in([lost, lost] + List.filled(18, finisher)) == [:confusing(3s)]
  expect troubles_in([lost, lost] + List.filled(19, finisher)).is_empty()
}

test "quitting after a death is placed at the death" {
  [spot] = spots_in(["1 15 death restart 1 quit", "1 14 quit"]) else panic("there's one")
  expect spot.trouble == :quitting(1) and spot.span == Span { left: 14 * tile, right: 15 * tile }
}

test "cut-off logs make no spot" { expect spots_in(List.filled(5, "1 15")).is_empty() }

test "a tester who quit without moving is at the start" {
  expect spots_in(["quit"]).map(spot => (spot.middle.x, spot.testers, spot.visitors))
    == [(1500, 1, 1)]
}
