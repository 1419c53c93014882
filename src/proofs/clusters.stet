// What's behind the claim that a cluster has every mark in its span.
part of clusters

spec fn is_in_order<T>(marks: [Mark<T>]) -> Bool {
  every j in 0..marks.size {
    every i in 0..j { marks[i].point.x <= marks[j].point.x }
  }
}

// Whether a cut there leaves together the marks that are at the same x.
spec fn is_gap<T>(marks: [Mark<T>], at: Int) -> Bool {
  at == 0 or at == marks.size or (0 < at < marks.size and marks[at - 1].point.x < marks[at].point.x)
}

proof fn run_is_a_cluster<T>(
  given: [Mark<T>],
  sorted: [Mark<T>],
  start: Int,
  end: Int,
  width: Int,
  cluster: Cluster<T>,
) {
  require is_permutation(sorted, given) and is_in_order(sorted) and fits(sorted, start, end, width)
  require is_gap(sorted, start)
    and is_gap(sorted, end)
    and identical(cluster.marks, sorted[start..end])
  claim every i in 0..sorted.size { covers(cluster, sorted[i].point.x) == (start <= i < end) }
  claim is_cluster_of(cluster, given, width)

  prove every i in 0..sorted.size { covers(cluster, sorted[i].point.x) == (start <= i < end) }

  filter_none(sorted[..start], mark => covers(cluster, mark.point.x))
  filter_all(sorted[start..end], mark => covers(cluster, mark.point.x))
  prove identical(sorted.filter(mark => covers(cluster, mark.point.x)), sorted[start..end])
}
