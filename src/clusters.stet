// Groups things that happened near each other along the level.
import ./geometry { Point, Span }

// Something that happened to a tester, who's known by their place in the list of sessions.
pub data Mark<T> { point: Point, tester: Size, detail: T }

// Marks from left to right.
pub data Cluster<T> { marks: List<Mark<T>> } where marks.size > 0

// Puts each mark in one cluster of at most that width, and returns them from left to right. The
// busiest stretch is taken first, so that a stray mark nearby can't split it in two.
pub fn find<T: Copy>(take marks: List<Mark<T>>, width: Size) -> List<Cluster<T>> {
  marks.sort_by_int(mark => mark.point.x)
  var found = List<Cluster<T>>(), ranges: List<(Size, Size)> = [(0, marks.size)]
  while ranges.pop() is some((start, end)) {
    if start == end { continue }
    (offset, count) = busiest(marks[start..end], width)
    first = start + offset
    found.push(Cluster { marks: marks[first..first + count] })
    ranges.push((start, first))
    ranges.push((first + count, end))
  }

  found.sort_by_int(cluster => cluster.marks[0].point.x)
  found
}

// Returns where the longest run of marks that fits in that width begins, and its length.
fn busiest<T>(marks: [Mark<T>], width: Size) -> (Size, Size) {
  var best: (Size, Size) = (0, 0), first: Size = 0
  for last, mark in marks {
    while mark.point.x - marks[first].point.x > width { first += 1 }
    if last + 1 - first > best.1 { best = (first, last + 1 - first) }
  }

  best
}

pub fn Cluster.span(self) -> Span {
  Span { left: @marks[0].point.x, right: @marks[@marks.size - 1].point.x }
}

pub fn Cluster.middle(self) -> Point { @marks[@marks.size / 2].point }

pub fn Cluster.tester_count(self) -> Size { Set.of(@marks.map(mark => mark.tester)).size }
