import ./camera { Camera, Pane }
import ./scripts { flat_level, flat_session_from_script, gap_level, gap_session_from_route }

// Returns the row that testers walk along, with one column for each tile.
fn walkway(scripts: [Str]) -> List<Run> {
  view = Camera {}.viewport(flat_level(), Pane { columns: 64, rows: 3 })
  draw(flat_level(), scripts.map(script => flat_session_from_script(script)), view).runs()[1]
}

fn text_of(runs: [Run]) -> Text { runs.map(run => run.text).join("") }

test "each event has its symbol, and no path leads back from a restart" {
  row = walkway(["8 10 death 6 restart 1 3 restart 12 15 quit", "22 30 24 29 25 33"])
  expect text_of(row).starts_with(" ▀▄r    ▄▄× ▄▄▄Q    █ ▄▄??▄▄▄??▄▄~ ")
}

test "busier ground has a lighter color" {
  row = walkway(["3 15 quit", "3 9 quit"]).filter(run => run.text.starts_with("▄"))
  expect row.map(run => run.style.color) == [palette.heat[5], palette.heat[2]]
}

test "a death outside the map is marked at its edge" {
  expect text_of(walkway(["5 -9 death"])).starts_with("×")
}

test "from close up, a path is a thin line" {
  view = Camera { zoom: 500 }.viewport(flat_level(), Pane { columns: 16, rows: 3 })
  frame = draw(flat_level(), [flat_session_from_script("3 6 death")], view)
  expect frame.text().lines()[1].starts_with("  ██  ⠤⠤⠤⠤⠤⠤×")
}

test "without color, a path is a thin line from far away too" {
  view = Camera {}.viewport(flat_level(), Pane { columns: 64, rows: 3 })
  frame = draw(flat_level(), [flat_session_from_script("3 6 death")], view, has_color: false)
  expect frame.text().lines()[1].starts_with(" █ ⠤⠤⠤×")
}

test "a miss's landing is marked, beneath any other mark" {
  (other, mark) =
    each(("finish", 'v'), ("death", '×'), ("restart", 'r'), ("quit", 'Q'), ("32,8.5", '~'))
  sessions = [
    gap_session_from_route("START / 32,8.5 / {other}"),
    gap_session_from_route("START / MISS / MAKE / END"),
  ]
  view = Camera {}.viewport(gap_level(), Pane { columns: 80, rows: 10 })
  expect draw(gap_level(), sessions, view).text().lines()[8].char_list()[32] == mark
}

test "the legend has every symbol in 80 columns, however many attempts there are" {
  peak = each(1, 16, 100, 5000, 150_000, 10_000_000)
  line = text_of(legend(Scale.up_to(peak), 80))
  expect line.char_count() <= 80 and (line.starts_with(" attempts 1 ") or peak > 5000)
  expect Symbol.all.all(symbol => line.contains(" {symbol.glyph} {symbol.title}"))
}
