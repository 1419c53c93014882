import ./screens { frame_after }
import ./scripts { flat_playtest_from_scripts, wide_level, wide_session_from_lines }
import ./time_limit { Seconds }

test "the title counts each ending" {
  playtest = flat_playtest_from_scripts(["1 60 finish", "1 9 quit", "quit", "1 9"])
  screen = frame_after(playtest, "").text()
  expect screen.contains("flat  4 sessions: 1 finished, 2 quit, 1 cut off")
}

pub fn top_line(limit: Seconds?, columns: Int, keys: Str = "", each_ending: Size = 1) -> Text {
  endings = ["finish", "quit", "death"].flat_map(ending => List.filled(each_ending, ending))
  sessions = endings.map(ending => wide_session_from_lines("0,{ending}", limit: limit))
  playtest = Playtest.new("the_caves_of_no_return", wide_level(), sessions, limit)
  frame_after(playtest, keys, (columns, 18)).text().lines()[0].trim_end()
}

test "a top line with a limit makes room by shortening the level's name" {
  totals = "first 300s of 3 sessions: 1 finished, 1 quit, 1 cut off"
  expect top_line(300, each(74, 120)) == " the_caves_of_no…  {totals}"
  expect top_line(300, 73) == " the_caves_of_n…  {totals}"
  expect top_line(300, 60) == " t…  {totals}"
  expect top_line(300, 80, "t") == " the_caves…  {totals}   only ann"
  expect top_line(300, 70, "t") == " {totals}   only ann"
}

test "a top line with no limit keeps the level's name" {
  expect top_line(none, 60, "t").starts_with(" the_caves_of_no…  3 sessions: 1 finished")
}
