import ./camera { Camera, Pane }
import ./geometry { Point, tile }
import ./scripts { flat_level, playtest_of }

fn view_of(camera: Camera) -> Viewport {
  camera.viewport(flat_level(), Pane { columns: 64, rows: 3 })
}

fn quit_at(column: Int) -> Spot {
  x = column * tile
  Spot {
    trouble: :quitting(0),
    span: Span { left: x, right: x },
    middle: Point { x, y: 0 },
    testers: 1,
    visitors: 1,
  }
}

test "each section's rate is under its own stretch of the map" {
  playtest = playtest_of(["1 9 death restart 1 30 death"])
  expect section_strip(playtest, view_of(Camera {})).text().trim_end()
    == " ▏1: 50% fail       ▏2: 100% fail       ▏section 3: no rate"
  expect section_strip(playtest, view_of(Camera { zoom: 250, x: 30 * tile })).text().trim_end()
    == " section 2: 100% fail"
}

test "two spots in one place both get a tag" {
  strip = spot_strip([quit_at(10), quit_at(10)], 1, view_of(Camera {}))
  expect strip.text().trim_end() == "       1 quit  2 quit"
}

test "in a crowd the tags are brief, and the selected one is always there" {
  crowd = List.filled(20, quit_at(10))
  expect spot_strip(crowd, none, view_of(Camera {})).text().trim() == "Q1Q2"
  expect spot_strip(crowd, 19, view_of(Camera {})).text().contains("Q20")
}

test "the locator lights up what's in view" {
  shown = Span { left: 16 * tile, right: 32 * tile - 1 }
  expect locator(playtest_of(["1 50 quit"]), shown, 8).text().trim() == "──━━──Q─"
}
