// A plain model of the order that a log's lines are read in, from the words of README.md.

// Takes each line's time since the first, and its event. Returns each line's index and time, in the
// order that they're read.
pub fn as_read(lines: [(Int, Text)]) -> List<(Size, Int)> {
  var order = List.filled_by(lines.size, at => (Size(at), lines[at].0))
  while first_late_death(order.map(((index, time)) => (time, lines[index].1))) is some((from, to)) {
    order.insert(to + 1, (order[from].0, order[to].1))
    order.remove(from)
  }

  order
}

// Returns the places of the restart and of the death.
fn first_late_death(lines: [(Int, Text)]) -> (Size, Size)? {
  var is_alive = true
  for at, (time, name) in lines {
    if name == "restart" and is_alive {
      next = at + 1 + (try lines[at + 1..].find_where(line => line.1 != "pos"))
      if lines[next].1 == "death" and lines[next].0 - time <= 250 { return (at, next) }
    }

    if name == "death" { is_alive = false }
    if name == "restart" { is_alive = true }
  }

  none
}
