import ./camera { Camera, Pane }

fn drawn(map: Str, columns: Int, rows: Int) -> Picture {
  level = Level.read(map)
  Picture.new(level, Camera {}.viewport(level, Pane { columns, rows }))
}

test "tiles are drawn with half blocks" {
  picture = drawn("S....F\n#.#..#\n##..#.\n######", 6, 2)
  expect picture.frame.text().lines() == ["▀ ▄  ▀", "██▄▄█▄"]
}

test "a checkpoint is still seen from far away" {
  before = each(10..20)
  picture = drawn("S{".".repeat(before)}C{".".repeat(97 - before)}F", 10, 1)
  expect picture.pixels.count(color => color == palette.tile_color(:checkpoint)) == 6
}
