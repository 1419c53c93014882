fn grouped(xs: [u8], width: Size) -> List<List<Int>> {
  marks = xs.map(x => Mark { point: Point { x, y: 0 }, tester: 0, detail: true })
  find(marks, width).map(cluster => cluster.marks.map(mark => Int(mark.point.x)))
}

test "a stray mark doesn't split the busiest stretch" {
  expect grouped([16, 10, 14, 15, 17, 40], 5) == [[10], [14, 15, 16, 17], [40]]
}

test "of two stretches that are as busy, the left one is taken" {
  expect grouped([0, 5, 10], 5) == [[0, 5], [10]]
}

test "each mark is in one cluster, and none is too wide" (xs: List<u8>, width: u8) {
  groups = grouped(xs, width)
  expect groups.flat_map(group => group) == xs.map(x => Int(x)).sorted()
  expect groups.all(group => group[group.size - 1] - group[0] <= width)
}
