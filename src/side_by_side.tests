import ./camera { Camera, Pane }
import ./geometry { Span, tile }
import ./ledges { Ledge }
import ./scripts {
  flat_level, flat_session_from_script, gap_level, gap_session_from_route, third_time_lucky,
}

// Each side shows the first 30 tiles, with one column for each.
fn compared(scripts: [Str]) -> List<Text> {
  view = Camera { zoom: tile }.viewport(flat_level(), Pane { columns: 30, rows: 3 })
  place = Place.spot(Span { left: 8 * tile, right: 10 * tile })
  var frame = Frame.new((61, 5))
  draw(
    edit frame,
    flat_level(),
    place,
    scripts.map(script => flat_session_from_script(script)),
    view,
  )
  frame.text().lines().map(line => line.trim_end().replace("⠤", "-"))
}

test "the first attempt is on the left, the success is on the right, and the rest aren't drawn" {
  lines = compared([
    "3 5 death restart 6 9 death restart 2 10 death restart 7 9 14 death restart 1 60 finish",
  ])
  expect lines[0] == " First attempts (1)             Attempts that got past (1)"
  expect lines[2] == " █    ---×          █           █     -------×     █"
  expect lines[4] == " 1 failed, 0 got past           Try 3, 2.0s to cross"
}

test "several testers are summed up" {
  lines = compared(["1 9 death restart 1 9 20", "1 9 20", "1 9 death restart 1 9 20", "1 9", "1 3"])
  expect lines[0] == " First attempts (4)             Attempts that got past (3)"
  expect lines[4] == " 2 failed, 1 got past, 1 cut…   Median: try 2, 1.0s to cross"
}

test "an empty side says why" {
  expect compared(["1 3"])[4] == " Nobody got here                Nobody got past"
}

// Each side shows the gap level from its left, with one cell for each tile.
pub fn compared_at_gap(routes: [Str], columns: Int = 39) -> List<Text> {
  view = Viewport {
    pane: Pane { columns, rows: 10 },
    left: 0,
    top: 0,
    column_width: tile,
    row_height: tile,
  }

  place = Place.ledge(Ledge { row: 5, first: 26, last: 29 })
  var frame = Frame.new((2 * columns + 1, 12))
  draw(edit frame, gap_level(), place, routes.map(route => gap_session_from_route(route)), view)
  frame.text().lines().map(line => line.words().list().join(" "))
}

test "at a ledge, the sides are each tester's first jump and the first that got past" {
  lines = compared_at_gap(List.filled(3, third_time_lucky))
  expect lines[0] == "First jumps (3) Jumps that got past (3)"
  expect lines[11] == "3 missed from x 28.0, 0 got past Median: try 3, from x 29.5"
  expect compared_at_gap([third_time_lucky])[11].ends_with("got past Try 3, from x 29.5")
}

test "only the jump is drawn, and not the way there or what came after" {
  lines = compared_at_gap(["START / 28,4.5 / 32,8.5 / 36,8.5 / death"])
  expect lines[9] == "█ █ ⠈⠆ █ █"
  expect lines[11] == "0 missed, 0 got past Nobody got past"
}

test "the takeoff on the left is the median of just the misses, rounded down" {
  misses: List<Text> = ["26.1", "27.99"].map(x => "START / {x},4.5 / 32,8.5 / MAKE")
  made = "START / 29.999,4.5 / 35,4.5"
  expect compared_at_gap([misses[0], misses[1], made, made])[11]
    == "2 missed from x 27.9, 2 got past Median: try 2, from x 29.9"
  expect compared_at_gap([made])[11] == "0 missed, 1 got past Try 1, from x 29.9"
}
