// Groups things that happened near each other along the level.
part proofs/clusters

import ./geometry { Point, Span }

// Something that happened to a tester, who's known by their place in the list of sessions.
pub data Mark<T> { point: Point, tester: Size, detail: T }

// Marks from left to right.
pub data Cluster<T> { marks: List<Mark<T>> } where marks.size > 0

// Puts each mark in one cluster of at most that width, and returns them from left to right. The
// busiest stretch is taken first, so that a stray mark nearby can't split it in two.
pub fn find<T: Copy>(take marks: List<Mark<T>>, width: Size) -> List<Cluster<T>> {
  // A cluster has every mark that's in its span, and no mark is in the spans of two.
  claim every cluster in result { is_cluster_of(cluster, old marks, width) }
  claim every mark in old marks { result.count(cluster => covers(cluster, mark.point.x)) == 1 }

  marks.sort_by_int(mark => mark.point.x)
  var found = List<Cluster<T>>(), ranges: List<(Size, Size)> = [(0, marks.size)]
  while ranges.pop() is some((start, end)) {
    invariant every range in ranges {
      range.0 <= range.1 and is_gap(marks, range.0) and is_gap(marks, range.1)
    }

    invariant every cluster in found { is_cluster_of(cluster, old marks, width) }
    invariant every i in 0..marks.size {
      found.count(cluster => covers(cluster, marks[i].point.x))
          + ranges.count(range => range.0 <= i < range.1)
        == 1
    }

    if start == end { continue }
    (offset, count) = busiest(marks[start..end], width)
    first = start + offset
    prove is_gap(marks, first) and is_gap(marks, first + count)
    proof run_is_a_cluster(old marks, marks, first, first + count, width, Cluster {
      marks: marks[first..first + count],
    })

    found.push(Cluster { marks: marks[first..first + count] })
    ranges.push((start, first))
    ranges.push((first + count, end))
  }

  spec unsorted = found
  prove every i in 0..marks.size {
    found.count(cluster => covers(cluster, marks[i].point.x)) == 1
  }

  found.sort_by_int(cluster => cluster.marks[0].point.x)
  prove every mark in marks { found.count(cluster => covers(cluster, mark.point.x)) == 1 } by {
    permutation_filter(found, unsorted, cluster => covers(cluster, mark.point.x))
  }

  proof permutation_all(
    old marks,
    marks,
    mark => found.count(cluster => covers(cluster, mark.point.x)) == 1,
  )
  found
}

// The `max` never applies to a cluster that was found, but gives every cluster a span.
pub spec fn span_of<T>(cluster: Cluster<T>) -> Span {
  left = cluster.marks[0].point.x
  Span { left, right: max(left, cluster.marks[cluster.marks.size - 1].point.x) }
}

pub spec fn covers<T>(cluster: Cluster<T>, x: Int) -> Bool {
  cluster.marks[0].point.x <= x <= cluster.marks[cluster.marks.size - 1].point.x
}

pub spec fn is_cluster_of<T>(cluster: Cluster<T>, marks: [Mark<T>], width: Int) -> Bool {
  cluster.marks[cluster.marks.size - 1].point.x - cluster.marks[0].point.x <= width
    and cluster.marks[0].point.x <= cluster.marks[cluster.marks.size - 1].point.x
    and is_permutation(cluster.marks, marks.filter(mark => covers(cluster, mark.point.x)))
}

pub proof fn has_its_marks<T>(cluster: Cluster<T>, marks: [Mark<T>], width: Int) {
  require is_cluster_of(cluster, marks, width)
  claim cluster.marks.size == marks.count(mark => span_of(cluster).has(mark.point.x))
}

pub proof fn has_each_tester_once<T>(cluster: Cluster<T>, marks: [Mark<T>], width: Int) {
  require is_cluster_of(cluster, marks, width) and marks.all_distinct(mark => mark.tester)
  claim cluster.marks.all_distinct(mark => mark.tester)

  permutation_distinct(
    cluster.marks,
    marks.filter(mark => covers(cluster, mark.point.x)),
    mark => mark.tester,
  )
}

// Returns where the longest run of marks that fits in that width begins, and its length.
fn busiest<T>(marks: [Mark<T>], width: Size) -> (Size, Size) {
  proved require marks.size > 0 and is_in_order(marks)
  claim result.1 > 0 and is_gap(marks, result.0) and is_gap(marks, result.0 + result.1)
  claim fits(marks, result.0, result.0 + result.1, width)
  claim every end in 1..=marks.size {
    every start in 0..end {
      if fits(marks, start, end, width) { end - start <= result.1 }
    }
  }

  var best: (Size, Size) = (0, 0), first: Size = 0
  for last, mark in marks {
    invariant first <= last and every i in 0..first { not fits(marks, i, last + 1, width) }
    invariant if last == 0 { best.1 == 0 } else { fits(marks, best.0, best.0 + best.1, width) }

    while mark.point.x - marks[first].point.x > width { first += 1 }
    if last + 1 - first > best.1 { best = (first, last + 1 - first) }
  }

  best
}

spec fn fits<T>(marks: [Mark<T>], start: Int, end: Int, width: Int) -> Bool {
  0 <= start < end <= marks.size and marks[end - 1].point.x - marks[start].point.x <= width
}

pub fn Cluster.span(self) -> Span {
  claim result == span_of(self)

  Span { left: @marks[0].point.x, right: @marks[@marks.size - 1].point.x }
}

pub fn Cluster.middle(self) -> Point { @marks[@marks.size / 2].point }

pub fn Cluster.tester_count(self) -> Size {
  claim (result == @marks.size) == @marks.all_distinct(mark => mark.tester)

  Set.of(@marks.map(mark => mark.tester)).size
}
