import ./scripts { flat_playtest_from_scripts, playtest_from_routes }

test "wanders and quits are counted in the section where they happened" {
  playtest =
    flat_playtest_from_scripts(["1 15 9 15 9 30 quit", "1 45 death restart 40 quit", "1 30"])
  expect playtest.sections.map(report => (report.wanders, report.quits)) == [(1, 0), (0, 1), (0, 1)]
}

test "a miss is counted in the section of its takeoff, wherever it lands" {
  level = Level.read("S..C.C...F\n####...###\n\n##########")
  playtest =
    playtest_from_routes(["2.9,0.5 / 6,2.5 / 3,0.5 / 6,2.5 / 3.5,0.5 / 6,2.5 / 1,0.5"], level)
  expect playtest.sections.map(report => report.misses) == [1, 2, 0]
}
