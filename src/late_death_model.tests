// A plain model of the order that a log's lines are read in, from the words of README.md.
import ./erratic_logs { Kind, Line }

// Returns each line's index and its time since the first, in the order that they're read.
pub fn as_read(lines: [Line]) -> List<(Size, Int)> {
  var order = List.filled_by(lines.size, at => (Size(at), lines[at].elapsed))
  while first_late_death(order.map(((index, time)) => (time, lines[index].kind)))
      is some((from, to)) {
    order.insert(to + 1, (order[from].0, order[to].1))
    order.remove(from)
  }

  order
}

// Returns the places of the restart and of the death.
fn first_late_death(lines: [(Int, Kind)]) -> (Size, Size)? {
  var is_alive = true
  for at, (time, kind) in lines {
    if kind is :restart and is_alive {
      next = at + 1 + (try lines[at + 1..].find_where(line => line.1 is not :pos))
      if lines[next].1 is :death and lines[next].0 - time <= 250 { return (at, next) }
    }

    if kind is :death { is_alive = false }
    if kind is :restart { is_alive = true }
  }

  none
}
