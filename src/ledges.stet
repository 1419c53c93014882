// The places where a tester can stand, and those that they could be jumping for.
import ./geometry { Point, Span, tile }
import ./level { Level, Tile }

// A target is at most this many columns away, and this many rows higher.
pub const max_gap = 8
const max_climb = 4

// Physics engines often rest a character a little inside the floor.
const max_sink = tile / 4

// An unbroken row of ground or platform tiles with neither directly above, from its first column to
// its last.
pub data Ledge { row: Size, first: Size, last: Size } where first <= last

pub fn Ledge.right_edge(self) -> Int { (@last + 1) * tile }

pub fn Ledge.last_column(self) -> Span { Span { left: @last * tile, right: @right_edge() - 1 } }

// Returns the ledges in one row of a map, from left to right.
pub fn in_row(rows: [List<Tile>], row: Size) -> List<Ledge> {
  claim are_in_row(result, rows, row)

  var found = List<Ledge>(), first: Size = 0
  for column in 0..rows[row].size {
    // `first` is where the ledge that reaches this column began, if one does.
    invariant first <= column and not is_surface(rows, first - 1, row)
    invariant every at in first..column { is_surface(rows, at, row) }
    invariant every ledge in found {
      ledge.row == row and is_ledge(ledge, rows) and ledge.last < column
    }

    invariant every at in 0..column {
      if is_surface(rows, at, row) and (at < first or not is_surface(rows, column, row)) {
        any ledge in found { ledge.first <= at <= ledge.last }
      }
    }

    if not is_top(rows, column, row) {
      first = column + 1
    } else if not is_top(rows, column + 1, row) {
      found.push(Ledge { row, first, last: column })
    }
  }

  found
}

fn is_top(rows: [List<Tile>], column: Int, row: Int) -> Bool {
  is_firm(rows, column, row) and not is_firm(rows, column, row - 1)
}

fn is_firm(rows: [List<Tile>], column: Int, row: Int) -> Bool {
  rows.get(row)?.get(column) is some(:solid | :platform)
}

spec fn is_ground(rows: [List<Tile>], column: Int, row: Int) -> Bool {
  0 <= row < rows.size and 0 <= column < rows[row].size and rows[row][column] is :solid | :platform
}

spec fn is_surface(rows: [List<Tile>], column: Int, row: Int) -> Bool {
  is_ground(rows, column, row) and not is_ground(rows, column, row - 1)
}

pub spec fn is_ledge(ledge: Ledge, rows: [List<Tile>]) -> Bool {
  every column in ledge.first..=ledge.last { is_surface(rows, column, ledge.row) }
    and not is_surface(rows, ledge.first - 1, ledge.row)
    and not is_surface(rows, ledge.last + 1, ledge.row)
}

// Whether these are all the ledges of that row, in order.
pub spec fn are_in_row(found: [Ledge], rows: [List<Tile>], row: Int) -> Bool {
  every ledge in found { ledge.row == row and is_ledge(ledge, rows) }
    and every j in 0..found.size {
      every i in 0..j { found[i].last < found[j].last }
    }
    and every column: Int {
      if is_surface(rows, column, row) {
        any ledge in found { ledge.first <= column <= ledge.last }
      }
    }
}

// Returns the ledge that has that tile.
fn at_tile(column: Int, row: Int, level: Level) -> Ledge? {
  claim every ledge: Ledge {
    (result == some(ledge))
      == (is_ledge(ledge, level.rows) and ledge.row == row and ledge.first <= column <= ledge.last)
  }

  candidates = try level.ledges.get(row)
  found = try candidates.get(candidates.partition_point(each => each.last < column))
  if found.first <= column { found } else { none }
}

// Returns the ledge that a position is on.
pub fn under(point: Point, level: Level) -> Ledge? {
  claim every ledge: Ledge {
    (result == some(ledge)) == (is_ledge(ledge, level.rows) and is_on(point, ledge))
  }

  (column, row) = (point.x.floor_div(tile), point.y.floor_div(tile))
  depth = point.y - row * tile
  if depth <= max_sink and at_tile(column, row, level) is some(touched) { return touched }
  at_tile(column, row + 1, level)
}

pub spec fn is_on(point: Point, ledge: Ledge) -> Bool {
  1000 * ledge.first <= point.x < 1000 * (ledge.last + 1)
    and -1000 <= point.y - 1000 * ledge.row <= 250
}

// Whether the ledge has a target in that row, or in a higher one.
pub fn Ledge.has_target_down_to(self, lowest_row: Int, level: Level) -> Bool {
  claim result == any target: Ledge { is_target(target, self, level) and target.row <= lowest_row }

  for row in @row - max_climb..lowest_row + 1 {
    for column in @last + 2..@last + 2 + max_gap {
      if at_tile(column, row, level) is some(found) and found.first == column { return true }
    }
  }

  false
}

pub spec fn is_target(target: Ledge, from: Ledge, level: Level) -> Bool {
  is_ledge(target, level.rows)
    and 1 <= target.first - from.last - 1 <= 8
    and from.row - target.row <= 4
}
