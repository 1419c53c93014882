import ./camera { Camera, Pane }
import ./geometry { Point, tile }
import ./screens { frame_after }
import ./scripts { flat_level, flat_playtest_from_scripts, wide_playtest_from_lines }

pub fn flat_view(camera: Camera) -> Viewport {
  camera.viewport(flat_level(), Pane { columns: 64, rows: 3 })
}

pub fn quit_at(column: Int) -> Spot {
  x = column * tile
  Spot {
    trouble: :quitting(0),
    span: Span { left: x, right: x },
    middle: Point { x, y: 0 },
    testers: 1,
    visitors: 1,
  }
}

test "each section's rate is under its own stretch of the map" {
  playtest = flat_playtest_from_scripts(["1 9 death restart 1 30 death"])
  expect section_strip(playtest, flat_view(Camera {})).text().trim_end()
    == " ▏1: 50% fail       ▏2: 100% fail       ▏section 3: no rate"
  expect section_strip(playtest, flat_view(Camera { zoom: 250, x: 30 * tile })).text().trim_end()
    == " section 2: 100% fail"
}

test "a section's color changes at a rate of 20%, and again at 50%" {
  (deaths, color) = each((19, 22), (20, 94), (49, 94), (50, 124))
  logs = List.filled(deaths, "0,pos,1.5,8.5 / 1,death,10,8.5 / 2,quit")
    + List.filled(100 - deaths, "0,pos,1.5,8.5 / 1,pos,78,8.5 / 2,finish")
  strip = frame_after(wide_playtest_from_lines(logs), "").runs()[13]
  expect strip.first_where(run => run.text.contains("1: {deaths}% fail"))?.style.background
    == some(:numbered(u8(color)))
}

test "two spots in one place both get a tag" {
  strip = spot_strip([quit_at(10), quit_at(10)], 1, flat_view(Camera {}))
  expect strip.text().trim_end() == "       1 quit  2 quit"
}

test "in a crowd the tags are brief, and the selected one is always there" {
  crowd = List.filled(20, quit_at(10))
  expect spot_strip(crowd, none, flat_view(Camera {})).text().trim() == "Q1Q2"
  expect spot_strip(crowd, 19, flat_view(Camera {})).text().contains("Q20")
}

test "the locator lights up what's in view" {
  shown = Span { left: 16 * tile, right: 32 * tile - 1 }
  expect locator(flat_playtest_from_scripts(["1 50 quit"]), shown, 8).text().trim() == "──━━──Q─"
}
