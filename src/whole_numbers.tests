// Part of a number reads as another, so the screen shows each one whole or not at all.
import random
import extra/tui { Frame }
import ./app { App, Listing }
import ./camera { Camera, Pane }
import ./games
import ./geometry { tile }
import ./layout
import ./level { Level }
import ./lists
import ./playtest { Playtest }
import ./rulers { flat_view, quit_at, section_strip, spot_strip }
import ./screens { frame_after }
import ./scripts {
  flat_playtest_from_scripts, session_from_lines, third_time_lucky, wide_level,
  wide_playtest_from_lines, wide_session_from_lines,
}
import ./side_by_side { compared_at_gap }
import ./title_bar { top_line }

fn rows_after(playtest: Playtest, keys: Str, size: (Int, Int)) -> List<Text> {
  frame_after(playtest, keys, size).text().lines().map(line => "{line}")
}

type ClassSize = Int where 1 <= it <= 30

fn drawn_rows(app: App, playtest: Playtest, columns: Int) -> List<Text> {
  var frame = Frame.new((columns, 6))
  lists.draw(edit frame, app, playtest)
  frame.text().lines().map(line => "{line.trim_end()}")
}

test "a row that doesn't fit keeps its words and numbers whole, and says that there's more" (
  seed: u64,
  count: ClassSize,
) {
  playtest = games.gap_playtest_from_testers(games.made_up_testers(seed, count))
  for listing in Listing.all {
    whole_rows = drawn_rows(App { listing }, playtest, 200)
    for columns in layout.min_columns..=90 {
      for i, shown in drawn_rows(App { listing }, playtest, columns) {
        whole = whole_rows[i]
        if tui.display_width(whole) <= columns {
          expect shown == whole
        } else {
          expect shown.ends_with("…") and whole.starts_with("{shown.trim_suffix("…")} ")
          expect tui.display_width(shown) > columns - 15
        }
      }
    }
  }
}

test "a narrow window doesn't turn 12 quits after a death into 1" {
  playtest = flat_playtest_from_scripts(List.filled(12, "1 40 death quit"))
  expect frame_after(playtest, "", (60, 18)).text().contains("12 of 12 testers quit,…")
}

fn line_under_list(playtest: Playtest, keys: Str, columns: Int) -> Text {
  frame_after(playtest, keys, (columns, 18)).text().lines()[16].trim_end()
}

test "a narrow window doesn't turn 13 cut-off testers into 1" {
  playtest = flat_playtest_from_scripts(List.filled(3, "1 30 death quit") + List.filled(13, "1 30"))
  expect line_under_list(playtest, "", 67)
    == " 16 got here: 0 got past first time, 0 after retrying, 3 didn't,…"
}

type UpTo80 = Int where layout.min_columns <= it <= 80

test "the line under a list keeps its words and numbers whole, and says if there's more" (
  seed: u64,
  count: ClassSize,
  columns: UpTo80,
) {
  playtest = games.gap_playtest_from_testers(games.made_up_testers(seed, count))
  for keys in ["", "\t", "t", "\t\tt"] {
    (whole, shown) =
      (line_under_list(playtest, keys, 120), line_under_list(playtest, keys, columns))
    if tui.display_width(whole) <= columns {
      expect shown == whole
    } else {
      expect shown.ends_with("…") and whole.starts_with("{shown.trim_suffix("…")} ")
      expect tui.display_width(shown) > columns - 15
    }
  }
}

test "a top line that's too long with no name stops between two words" {
  expect top_line(86_400, 60, each_ending: 100)
    == " first 86400s of 300 sessions: 100 finished, 100 quit, 100…"
}

test "a narrow side doesn't cut a takeoff in two" {
  expect compared_at_gap(List.filled(3, third_time_lucky), 25)[11]
    == "3 missed from x 28.0, 0… Median: try 3, from x…"
}

// Returns the column and the number of each tag in a strip of quitting spots, which has to hold
// nothing but whole tags and the lines between them.
fn tags_in(strip: Frame) -> List<(Int, Int)> {
  line = strip.text().trim_end().replace("─", " ").pad_end(strip.columns)
  var tags = List<(Int, Int)>(), at = 0
  while at < line.size {
    if line[at] == ' ' {
      at += 1
      continue
    }

    start = if line[at] == 'Q' { at + 1 } else { at }
    end = line.skip(start, ascii_set("0123456789"))
    expect end > start and (start > at or line[end..].starts_with(" quit "))
    tags.push((at, line[start..end].to_int() else panic("they're digits")))
    at = if start > at { end } else { end + 5 }
  }

  tags
}

test "every tag is whole, and selecting a spot shows its tag and changes no other" (seed: u64) {
  var rng = random.new(seed)
  columns = List.filled_by([3, 12, 40, 120][rng.below(4)], _ => rng.below(64)).sorted()
  spots = columns.map(column => quit_at(column))
  view = flat_view(if rng.chance(0.5) { Camera {} } else { Camera { zoom: 500, x: 30 * tile } })
  unselected = tags_in(spot_strip(spots, none, view))
  for index, spot in spots {
    tags = tags_in(spot_strip(spots, index, view))
    expect tags.count(((_, number)) => number == index + 1)
      == if spot.span.overlaps(view.span()) { 1 } else { 0 }
    expect tags.all(tag => tag.1 == index + 1 or unselected.has(tag))
  }

  for (column, number) in unselected {
    expect (column - view.column_of(spots[number - 1].middle.x)).abs() <= 12
  }
}

test "a section's number and rate are whole or left out, however narrow it is" (seed: u64) {
  var rng = random.new(seed)
  gaps = List.filled_by(12, _ => ".".repeat(rng.below(12)))
  level = Level.read("S{gaps.join("C")}F")
  sessions = List.filled_by(
    7,
    _ => session_from_lines("0,pos,0,0 / 1,death,{rng.below(level.columns)},0", level),
  )
  playtest = Playtest.new("short", level, sessions)
  camera = Camera { zoom: [100, 300, 1000][rng.below(3)], x: rng.below(level.width()) }
  strip = section_strip(playtest, camera.viewport(level, Pane { columns: 60, rows: 3 }))

  var wordings: List<Text> = [""]
  for index, report in playtest.sections {
    percent = report.tally.failure_percent()
    short: Text = if percent is some(rate) { "{rate}%" } else { "-" }
    long: Text = if percent is none { "no rate" } else { "{short} fail" }
    wordings.extend(["section {index + 1}: {long}", "{index + 1}: {long}", short])
  }

  expect strip.text().split_text("▏").all(label => wordings.has(label.trim()))
}

test "selecting spot 13 doesn't turn spot 11 into spot 1" {
  flags = ".S{".".repeat(198)}C{".".repeat(199)}C{".".repeat(197)}F."
  level = Level.read("{"\n".repeat(8)}{flags}\n{"#".repeat(600)}")
  sessions = [20, 40, 60, 80, 100, 120, 140, 160, 180, 400, 415, 426, 437].map(
    x => session_from_lines("0,pos,1.5,8.5 / 60,pos,{x},8.5 / 61,quit", level)
  )
  strip = rows_after(Playtest.new("long", level, sessions), "k", (80, 24))[14]
  expect strip.replace("─", " ").words().list().last_items(2) == ["Q10", "Q13"]
}

const dies = "0,pos,1.5,8.5 / 1,death,10,8.5 / 2,quit"
const finishes = "0,pos,1.5,8.5 / 1,pos,78,8.5 / 2,finish"
const crashes = "0,pos,1.5,8.5 / 1,pos,10,8.5"

test "a narrow comparison doesn't turn 12 cut off into 1" {
  logs = List.filled(100, dies) + List.filled(100, finishes) + List.filled(12, crashes)
  summary = rows_after(wide_playtest_from_lines(logs), "c", (60, 18))[12]
  expect summary.starts_with(" 100 failed, 100 got past,… ")
}

// Returns each number, such as 12 or 1.5, and each range of them.
fn numbers_in(row: [Char]) -> List<Text> {
  kept: List<Text> = row.map(char => if char is '0'..='9' | '.' | '–' { "{char}" } else { " " })
  kept.join("")
    .words()
    .map(word => word.trim_chars(ascii_set(".")))
    .filter(word => word != "")
    .map(word => "{word}")
}

// Returns the numbers in each line of text on a screen of 18 rows. A comparison's two sides are
// separate lines. The strips under the map are tested above, as they vary with the width.
fn numbers_by_line(playtest: Playtest, keys: Str, columns: Int) -> List<List<Text>> {
  var lines = List<List<Text>>()
  for at, text in rows_after(playtest, keys, (columns, 18)) {
    row = text.char_list()
    if keys.has('c') and at is 2 | 12 {
      left = row.first_items(columns / 2)
      lines.extend([numbers_in(left), numbers_in(row[left.size..])])
    } else if keys.has('c') or at is not 9 | 10 {
      lines.push(numbers_in(row))
    }
  }

  lines
}

fn expect_whole_numbers(playtest: Playtest, keys: Str, columns: Int) {
  whole = numbers_by_line(playtest, keys, 160)
  for at, shown in numbers_by_line(playtest, keys, columns) {
    expect shown == whole[at].first_items(shown.size)
  }
}

fn made_up_class(seed: u64) -> Playtest {
  var rng = random.new(seed)
  limit = if rng.chance(0.3) { some(86_400) } else { none }
  sessions = [dies, finishes, crashes, "{finishes} / 3,pos,1,8"].flat_map(
    lines => List.filled([1, 12, 123][rng.below(3)], wide_session_from_lines(lines, limit: limit))
  )
  Playtest.new("the_caves_of_no_return"[..1 + rng.below(22)], wide_level(), sessions, limit)
}

type UpTo72 = Int where layout.min_columns <= it <= 72

test "a narrow window leaves numbers out, but never shows part of one" (
  seed: u64,
  columns: UpTo72,
) {
  playtest = made_up_class(seed)
  for keys in ["", "\t", "\t\tt", "t", "c", "\tc"] { expect_whole_numbers(playtest, keys, columns) }
}

test "that holds for the tabs and a comparison's titles too, in a huge playtest" {
  level = Level.read("S{".C".repeat(10)}{".".repeat(200)}F")
  finished = session_from_lines("0,pos,0,0 / 1,pos,221,0 / 2,finish / 3,pos,0,0", level)
  quit =
    List.filled_by(10, i => session_from_lines("0,pos,0,0 / 1,pos,{20 * i + 9},0 / 2,quit", level))
  expect_whole_numbers(Playtest.new("long", level, List.filled(10_000, finished) + quit), "c", 60)
}

test "the help covers all of a line's numbers, or none" (seed: u64, columns: UpTo72) {
  playtest = made_up_class(seed)
  size = each((Int(columns), 18), (columns + 20, 24))
  behind = rows_after(playtest, "", size)
  for at, row in rows_after(playtest, "?", size) {
    own: List<Text> = if row.contains("+  -  0") { ["0"] } else { [] }
    expect row == behind[at] or numbers_in(row.char_list()) == own
  }
}
