// A slow, plain model of jumps, from the words of README.md. It takes only the tiles from the
// program.
import ./geometry { Point, tile }
import ./ledges { Ledge }
import ./level { Level }

pub type Fate = missed | got_past | unsettled

// `start` and `back_at` are places among the attempt's points.
pub data Leap { ledge: Ledge, points: List<Point>, fate: Fate, start: Int, back_at: Int? }

fn is_surface(level: Level, column: Int, row: Int) -> Bool {
  level.tile_at(column, row) is :solid | :platform
    and level.tile_at(column, row - 1) is not :solid | :platform
}

pub fn ledges_of(level: Level) -> List<Ledge> {
  var found = List<Ledge>()
  for row in 0..level.row_count() {
    for first in 0..level.columns {
      if not is_surface(level, first, row) or is_surface(level, first - 1, row) { continue }
      var last = first
      while is_surface(level, last + 1, row) { last += 1 }
      found.push(Ledge { row, first, last })
    }
  }

  found
}

fn is_on(point: Point, ledge: Ledge) -> Bool {
  top = ledge.row * tile
  ledge.first <= point.x.floor_div(tile) <= ledge.last and top - tile <= point.y <= top + tile / 4
}

pub fn leaps_in(points: [Point], finishes: Bool, level: Level) -> List<Leap> {
  all = ledges_of(level)
  var leaps = List<Leap>()
  for start, takeoff in points {
    ledge = all.first_where(each => is_on(takeoff, each)) else continue
    later = points[start + 1..]
    length = later.find_where(point => all.any(each => is_on(point, each))) else later.size - 1
    end = start + 1 + length
    if points[end].x.floor_div(tile) <= ledge.last { continue }

    targets =
      all.filter(each => 1 <= each.first - ledge.last - 1 <= 8 and ledge.row - each.row <= 4)
    landing = all.first_where(each => is_on(points[end], each))
    is_short = landing is some(low)
      and low.row >= ledge.row + 2
      and targets.any(target => low.row >= target.row + 2)
    back = if is_short { later.find_where(point => is_on(point, ledge)) } else { none }
    goes_on = finishes or later.any(point => point.x > (ledge.last + 11) * tile)
    fate: Fate = if back is not none {
      :missed
    } else if (landing is not none and not is_short) or goes_on {
      :got_past
    } else {
      :unsettled
    }

    leaps.push(Leap {
      ledge,
      points: points[start..=end],
      fate,
      start,
      back_at: back.map(at => start + 1 + at),
    })
  }

  leaps
}
