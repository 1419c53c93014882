const screen = Pane { columns: 80, rows: 12 }

fn level_of(columns: Size, rows: Size) -> Level {
  Level.read("S{".".repeat(columns - 2)}F{"\n#".repeat(rows - 1)}")
}

type Side = Int where 2 <= it <= 300

test "with no zoom, the whole level is in view" (
  width: Side,
  height: Side,
  columns: Side,
  rows: Side,
) {
  level = level_of(width, height)
  view = Camera {}.viewport(level, Pane { columns, rows })
  expect view.column_of(0) == 0 and view.column_of(level.width() - 1) < columns
  expect view.row_of(0) >= 0 and view.row_of(level.height() - 1) == rows - 1
}

test "zooming goes from the whole level to an eighth of a tile, and back" {
  level = level_of(400, 14)
  var camera = Camera {}, zooms = List<Int?>()
  for step in 0..13 {
    if step < 7 { camera.zoom_in(level, screen) } else { camera.zoom_out(level, screen) }
    zooms.push(camera.zoom)
  }

  expect zooms == [2000, 1000, 500, 250, 125, 125, 125, 250, 500, 1000, 2000, 4000, none]
}

test "panning reaches each corner, stops there, and comes straight back" {
  level = level_of(101, 31)
  var camera = Camera { zoom: each(125, 250, 500, 1000) }
  for _ in 0..100 { camera.pan(1, 1, level, screen) }
  corner = camera.viewport(level, screen)
  expect corner.column_of(level.width() - 1) == 79 and corner.row_of(level.height() - 1) == 11

  camera.pan(-1, 0, level, screen)
  moved = camera.viewport(level, screen)
  expect moved.left == corner.left - 20 * corner.column_width and moved.top == corner.top

  for _ in 0..100 { camera.pan(-1, -1, level, screen) }
  start = camera.viewport(level, screen)
  expect start.column_of(0) == 0 and start.row_of(0) == 0
}

test "framing takes the closest zoom that fits both ways" {
  jump = Span { left: 50 * tile, right: 62 * tile }
  level = level_of(400, 14)
  expect Camera.framing(jump, 0, 5999, level, screen) == Camera { zoom: 250, x: 56_000, y: 2999 }
  expect Camera.framing(jump, 0, each(6, 7) * tile, level, screen).zoom == 500
  expect Camera.framing(jump.widened(30 * tile), 0, 0, level, screen).zoom == 1000
}
