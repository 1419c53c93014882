import random
import ./camera { Camera, Pane }
import ./geometry { Point, tile }
import ./level { Level }
import ./screens { frame_after }
import ./scripts {
  flat_level, flat_playtest_from_scripts, session_from_lines, wide_playtest_from_lines,
}

fn view_of(camera: Camera) -> Viewport {
  camera.viewport(flat_level(), Pane { columns: 64, rows: 3 })
}

fn quit_at(column: Int) -> Spot {
  x = column * tile
  Spot {
    trouble: :quitting(0),
    span: Span { left: x, right: x },
    middle: Point { x, y: 0 },
    testers: 1,
    visitors: 1,
  }
}

test "each section's rate is under its own stretch of the map" {
  playtest = flat_playtest_from_scripts(["1 9 death restart 1 30 death"])
  expect section_strip(playtest, view_of(Camera {})).text().trim_end()
    == " ▏1: 50% fail       ▏2: 100% fail       ▏section 3: no rate"
  expect section_strip(playtest, view_of(Camera { zoom: 250, x: 30 * tile })).text().trim_end()
    == " section 2: 100% fail"
}

test "a section's color changes at a rate of 20%, and again at 50%" {
  (deaths, color) = each((19, 22), (20, 94), (49, 94), (50, 124))
  logs = List.filled(deaths, "0,pos,1.5,8.5 / 1,death,10,8.5 / 2,quit")
    + List.filled(100 - deaths, "0,pos,1.5,8.5 / 1,pos,78,8.5 / 2,finish")
  strip = frame_after(wide_playtest_from_lines(logs), "").runs()[13]
  expect strip.first_where(run => run.text.contains("1: {deaths}% fail"))?.style.background
    == some(:numbered(u8(color)))
}

test "two spots in one place both get a tag" {
  strip = spot_strip([quit_at(10), quit_at(10)], 1, view_of(Camera {}))
  expect strip.text().trim_end() == "       1 quit  2 quit"
}

test "in a crowd the tags are brief, and the selected one is always there" {
  crowd = List.filled(20, quit_at(10))
  expect spot_strip(crowd, none, view_of(Camera {})).text().trim() == "Q1Q2"
  expect spot_strip(crowd, 19, view_of(Camera {})).text().contains("Q20")
}

// Returns the column and the number of each tag in a strip of quitting spots, which has to hold
// nothing but whole tags and the lines between them.
fn tags_in(strip: Frame) -> List<(Int, Int)> {
  line = strip.text().trim_end().replace("─", " ").pad_end(strip.columns)
  var tags = List<(Int, Int)>(), at = 0
  while at < line.size {
    if line[at] == ' ' {
      at += 1
      continue
    }

    start = if line[at] == 'Q' { at + 1 } else { at }
    end = line.skip(start, ascii_set("0123456789"))
    expect end > start and (start > at or line[end..].starts_with(" quit "))
    tags.push((at, line[start..end].to_int() else panic("they're digits")))
    at = if start > at { end } else { end + 5 }
  }

  tags
}

test "every tag is whole, and selecting a spot shows its tag and changes no other" (seed: u64) {
  var rng = random.new(seed)
  columns = List.filled_by([3, 12, 40, 120][rng.below(4)], _ => rng.below(64)).sorted()
  spots = columns.map(column => quit_at(column))
  view = view_of(if rng.chance(0.5) { Camera {} } else { Camera { zoom: 500, x: 30 * tile } })
  unselected = tags_in(spot_strip(spots, none, view))
  for index, spot in spots {
    tags = tags_in(spot_strip(spots, index, view))
    expect tags.count(((_, number)) => number == index + 1)
      == if spot.span.overlaps(view.span()) { 1 } else { 0 }
    expect tags.all(tag => tag.1 == index + 1 or unselected.has(tag))
  }

  for (column, number) in unselected {
    expect (column - view.column_of(spots[number - 1].middle.x)).abs() <= 12
  }
}

test "a section's number and rate are whole or left out, however narrow it is" (seed: u64) {
  var rng = random.new(seed)
  gaps = List.filled_by(12, _ => ".".repeat(rng.below(12)))
  level = Level.read("S{gaps.join("C")}F")
  sessions = List.filled_by(
    7,
    _ => session_from_lines("0,pos,0,0 / 1,death,{rng.below(level.columns)},0", level),
  )
  playtest = Playtest.new("short", level, sessions)
  camera = Camera { zoom: [100, 300, 1000][rng.below(3)], x: rng.below(level.width()) }
  strip = section_strip(playtest, camera.viewport(level, Pane { columns: 60, rows: 3 }))

  var wordings: List<Text> = [""]
  for index, report in playtest.sections {
    percent = report.tally.failure_percent()
    short: Text = if percent is some(rate) { "{rate}%" } else { "-" }
    long: Text = if percent is none { "no rate" } else { "{short} fail" }
    wordings.extend(["section {index + 1}: {long}", "{index + 1}: {long}", short])
  }

  expect strip.text().split_text("▏").all(label => wordings.has(label.trim()))
}

test "the locator lights up what's in view" {
  shown = Span { left: 16 * tile, right: 32 * tile - 1 }
  expect locator(flat_playtest_from_scripts(["1 50 quit"]), shown, 8).text().trim() == "──━━──Q─"
}
