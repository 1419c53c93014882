// Chooses the part of the level that's on the screen.
import ./geometry { Point, Span, tile }
import ./level { Level }

// A zoom is the distance that one column of the screen covers.
const closest_zoom = tile / 8

// Framing stops short of the closest zoom, to keep the run-up and the landing in sight.
const closest_framing = tile / 4

pub type Extent = Int where it >= 1

// The size of a map on the screen.
pub data Pane { columns: Extent, rows: Extent }

// A rectangle of the level, cut into the cells of a pane.
pub data Viewport { pane: Pane, left: Int, top: Int, column_width: Extent, row_height: Extent }

pub fn Viewport.column_of(self, x: Int) -> Int { (x - @left).floor_div(@column_width) }

pub fn Viewport.row_of(self, y: Int) -> Int { (y - @top).floor_div(@row_height) }

pub fn Viewport.span(self) -> Span {
  Span { left: @left, right: @left + @pane.columns * @column_width - 1 }
}

fn Viewport.has(self, point: Point) -> Bool {
  0 <= @column_of(point.x) < @pane.columns and 0 <= @row_of(point.y) < @pane.rows
}

// Whether there's room to draw the shape of a jump.
pub fn Viewport.is_close(self) -> Bool { @column_width <= tile / 2 }

// With no zoom, it shows the whole level. Otherwise (x, y) is the middle of the view.
pub data Camera { zoom: Extent? = none, x: Int = 0, y: Int = 0 }

pub fn Camera.viewport(self, level: Level, pane: Pane) -> Viewport {
  column_width = @zoom else whole_zoom(level, pane)

  // A cell is about twice as tall as it's wide. From far away that would leave a long level a few
  // rows tall, so there its height is stretched to fill the pane.
  filling = max(level.height().ceil_div(pane.rows), min(column_width, tile))
  row_height = if @zoom is none {
    filling
  } else if column_width < tile {
    2 * column_width
  } else {
    min(filling, 2 * column_width)
  }

  // A level that fits stands in the bottom left corner. Edges stay on whole cells, so that tiles
  // keep their shapes as the view moves.
  (width, height) = (pane.columns * column_width, pane.rows * row_height)
  left = (@x - width / 2).clamp(0, max(level.width() - width, 0)).round_up(column_width)
  lowest = level.height() - height
  rows_up = (lowest - (@y - height / 2)).clamp(0, max(lowest, 0)).ceil_div(row_height)
  Viewport { pane, left, top: lowest - rows_up * row_height, column_width, row_height }
}

fn whole_zoom(level: Level, pane: Pane) -> Extent {
  max(level.width().ceil_div(pane.columns), closest_framing)
}

pub fn Camera.zoom_in(edit self, level: Level, pane: Pane) {
  current = @zoom else whole_zoom(level, pane)
  var zoom = closest_zoom
  while zoom * 3 <= current { zoom *= 2 }
  @zoom = zoom
}

pub fn Camera.zoom_out(edit self, level: Level, pane: Pane) {
  zoom = 2 * (@zoom else return)
  @zoom = if zoom < whole_zoom(level, pane) { zoom } else { none }
}

// Moves by that many quarters of the view. It starts from what's on the screen, so that pressing
// against an edge doesn't have to be undone.
pub fn Camera.pan(edit self, right: Int, down: Int, level: Level, pane: Pane) {
  view = @viewport(level, pane)
  across = right * pane.columns.ceil_div(4) * view.column_width
  @x = view.left + pane.columns * view.column_width / 2 + across
  @y = view.top + pane.rows * view.row_height / 2 + down * pane.rows.ceil_div(4) * view.row_height
}

// Returns the closest camera that shows all of a rectangle, as far as it's on the map.
pub fn Camera.framing(across: Span, top: Int, bottom: Int, level: Level, pane: Pane) -> Camera {
  claim every point: Point {
    if level.has(point) and across.has(point.x) and top <= point.y <= bottom {
      result.viewport(level, pane).has(point)
    }
  }

  corners = [level.nearest(across.left, top), level.nearest(across.right, bottom)]
  var zoom = closest_framing
  loop {
    // A view that's large enough may still miss a corner, since its edges stay on whole cells.
    camera = Camera { zoom, x: across.middle(), y: (top + bottom) / 2 }
    view = camera.viewport(level, pane)
    if corners.all(corner => view.has(corner)) { return camera }
    zoom *= 2
  }
}
