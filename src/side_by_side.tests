import ./camera { Camera, Pane }
import ./geometry { Span, tile }
import ./scripts { flat_level, session_of }

// Each side shows the first 30 tiles, with one column for each.
fn compared(scripts: [Str]) -> List<Text> {
  view = Camera { zoom: tile }.viewport(flat_level(), Pane { columns: 30, rows: 3 })
  place = Place.spot(Span { left: 8 * tile, right: 10 * tile })
  var frame = Frame.new((61, 5))
  draw(edit frame, flat_level(), place, scripts.map(script => session_of(script)), view)
  frame.text().lines().map(line => line.trim_end().replace("⠤", "-"))
}

test "the first attempt is on the left, the success is on the right, and the rest aren't drawn" {
  lines = compared([
    "3 5 death restart 6 9 death restart 2 10 death restart 7 9 14 death restart 1 60 finish",
  ])
  expect lines[0] == " First attempts (1)             Attempts that got past (1)"
  expect lines[2] == " █    ---×          █           █     -------×     █"
  expect lines[4] == " 1 failed, 0 got past           Try 3, 2.0s to cross"
}

test "several testers are summed up" {
  lines = compared(["1 9 death restart 1 9 20", "1 9 20", "1 9 death restart 1 9 20", "1 9", "1 3"])
  expect lines[0] == " First attempts (4)             Attempts that got past (3)"
  expect lines[4] == " 2 failed, 1 got past, 1 cut …  Median: try 2, 1.0s to cross"
}

test "an empty side says why" {
  expect compared(["1 3"])[4] == " Nobody got here                Nobody got past"
}
