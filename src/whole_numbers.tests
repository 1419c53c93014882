// Part of a number reads as another, so the screen shows each one whole or not at all.
import random
import ./level { Level }
import ./playtest { Playtest }
import ./screens { frame_after }
import ./scripts {
  session_from_lines, wide_level, wide_playtest_from_lines, wide_session_from_lines,
}

fn rows_after(playtest: Playtest, keys: Str, size: (Int, Int)) -> List<Text> {
  frame_after(playtest, keys, size).text().lines().map(line => "{line}")
}

test "selecting spot 13 doesn't turn spot 11 into spot 1" {
  flags = ".S{".".repeat(198)}C{".".repeat(199)}C{".".repeat(197)}F."
  level = Level.read("{"\n".repeat(8)}{flags}\n{"#".repeat(600)}")
  sessions = [20, 40, 60, 80, 100, 120, 140, 160, 180, 400, 415, 426, 437].map(
    x => session_from_lines("0,pos,1.5,8.5 / 60,pos,{x},8.5 / 61,quit", level)
  )
  strip = rows_after(Playtest.new("long", level, sessions), "k", (80, 24))[14]
  expect strip.replace("─", " ").words().list().last_items(2) == ["Q10", "Q13"]
}

const dies = "0,pos,1.5,8.5 / 1,death,10,8.5 / 2,quit"
const finishes = "0,pos,1.5,8.5 / 1,pos,78,8.5 / 2,finish"
const crashes = "0,pos,1.5,8.5 / 1,pos,10,8.5"

test "a narrow comparison doesn't turn 12 cut off into 1" {
  logs = List.filled(100, dies) + List.filled(100, finishes) + List.filled(12, crashes)
  summary = rows_after(wide_playtest_from_lines(logs), "c", (60, 18))[12]
  expect summary.starts_with(" 100 failed, 100 got past,… ")
}

// Returns each number, such as 12 or 1.5, and each range of them.
fn numbers_in(row: [Char]) -> List<Text> {
  kept: List<Text> = row.map(char => if char is '0'..='9' | '.' | '–' { "{char}" } else { " " })
  kept.join("")
    .words()
    .map(word => word.trim_chars(ascii_set(".")))
    .filter(word => word != "")
    .map(word => "{word}")
}

// Returns the numbers in each line of text on a screen of 18 rows. A comparison's two sides are
// separate lines. The strips under the map have their own tests, as they vary with the width.
fn numbers_by_line(playtest: Playtest, keys: Str, columns: Int) -> List<List<Text>> {
  var lines = List<List<Text>>()
  for at, text in rows_after(playtest, keys, (columns, 18)) {
    row = text.char_list()
    if keys.has('c') and at is 2 | 12 {
      left = row.first_items(columns / 2)
      lines.extend([numbers_in(left), numbers_in(row[left.size..])])
    } else if keys.has('c') or at is not 9 | 10 {
      lines.push(numbers_in(row))
    }
  }

  lines
}

fn expect_whole_numbers(playtest: Playtest, keys: Str, columns: Int) {
  whole = numbers_by_line(playtest, keys, 160)
  for at, shown in numbers_by_line(playtest, keys, columns) {
    expect shown == whole[at].first_items(shown.size)
  }
}

fn made_up_class(seed: u64) -> Playtest {
  var rng = random.new(seed)
  limit = if rng.chance(0.3) { some(86_400) } else { none }
  sessions = [dies, finishes, crashes, "{finishes} / 3,pos,1,8"].flat_map(
    lines => List.filled([1, 12, 123][rng.below(3)], wide_session_from_lines(lines, limit: limit))
  )
  Playtest.new("the_caves_of_no_return"[..1 + rng.below(22)], wide_level(), sessions, limit)
}

type Narrow = Int where 60 <= it <= 72

test "a narrow window leaves numbers out, but never shows part of one" (
  seed: u64,
  columns: Narrow,
) {
  playtest = made_up_class(seed)
  for keys in ["", "\t", "\t\tt", "t", "c", "\tc"] { expect_whole_numbers(playtest, keys, columns) }
}

test "that holds for the tabs and a comparison's titles too, in a huge playtest" {
  level = Level.read("S{".C".repeat(10)}{".".repeat(200)}F")
  finished = session_from_lines("0,pos,0,0 / 1,pos,221,0 / 2,finish / 3,pos,0,0", level)
  quit =
    List.filled_by(10, i => session_from_lines("0,pos,0,0 / 1,pos,{20 * i + 9},0 / 2,quit", level))
  expect_whole_numbers(Playtest.new("long", level, List.filled(10_000, finished) + quit), "c", 60)
}

test "the help covers all of a line's numbers, or none" (seed: u64, columns: Narrow) {
  playtest = made_up_class(seed)
  size = each((Int(columns), 18), (columns + 20, 24))
  behind = rows_after(playtest, "", size)
  for at, row in rows_after(playtest, "?", size) {
    own: List<Text> = if row.contains("+  -  0") { ["0"] } else { [] }
    expect row == behind[at] or numbers_in(row.char_list()) == own
  }
}
