// A plain model of the order that a log's lines are read in, from the words of README.md.

// Takes each line's time since the first, and its event. Returns each line's index and time, in the
// order that they're read.
pub fn as_read(lines: [(Int, Text)]) -> List<(Size, Int)> {
  var order = List<(Size, Int)>(), late_deaths = Set<Int>()
  for at, (elapsed, name) in lines {
    order.push((at, elapsed))
    if name != "death" { continue }
    restart = lines[..at].find_last_where(line => line.1 != "pos") else continue
    if lines[restart].1 != "restart" or elapsed - lines[restart].0 > 250 { continue }

    before = lines[..restart].find_last_where(line => line.1 is "death" | "restart")
    if before is some(last) and lines[last].1 == "death" and not late_deaths.has(last) { continue }

    late_deaths.add(at)
    order.retain(((index, _)) => index != restart)
    order.push((restart, elapsed))
  }

  order
}
