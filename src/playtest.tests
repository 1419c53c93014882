import ./scripts { playtest_of }

test "wanders and quits are counted in the section where they happened" {
  playtest = playtest_of(["1 15 9 15 9 30 quit", "1 45 death restart 40 quit", "1 30"])
  expect playtest.sections.map(report => (report.wanders, report.quits)) == [(1, 0), (0, 1), (0, 1)]
}
