import ./demo
import ./screens { frame_after }
import ./scripts { flat_playtest_from_scripts, wide_playtest_from_lines }

fn screen_after(playtest: Playtest, keys: Str) -> Text { frame_after(playtest, keys).text() }

test "zooming and panning change the picture, and 0 brings back the whole level" {
  playtest = flat_playtest_from_scripts(["1 60 finish"])
  whole = screen_after(playtest, "")
  expect screen_after(playtest, "++") != whole
  expect screen_after(playtest, "++l") != screen_after(playtest, "++")
  expect screen_after(playtest, "++l0") == whole
}

test "= zooms in as + does" {
  playtest = demo.playtest()
  expect frame_after(playtest, "=").runs() == frame_after(playtest, "+").runs()
  expect screen_after(playtest, "=") != screen_after(playtest, "")
}

test "a legend that can't fit keeps its label" {
  expect frame_after(demo.playtest(), "", (60, 18))
    .text()
    .lines()[11]
    .starts_with(" attempts 1 2 4 8 15 30 ")
}

test "a small window asks for more room" {
  expect frame_after(flat_playtest_from_scripts([""]), "+", (50, 10))
    .text()
    .contains("at least 60 by 18")
}

test "the keys lead to a spot, to its comparison, and to one tester's" {
  playtest = flat_playtest_from_scripts([
    "1 9 death restart 1 10 death restart 1 60 finish",
    "1 9 death restart 1 60 finish",
  ])
  expect screen_after(playtest, "n").contains("▸ 1 × hard")
  expect screen_after(playtest, "nc").contains("2 failed, 0 got past")
  one = screen_after(playtest, "nct")
  expect one.contains("only t1") and one.contains("1 failed, 0 got past") and one.contains("Try 3")
  expect screen_after(playtest, "ncta\x1b\x1b") == screen_after(playtest, "")
}

test "the help fits the smallest window, and any key just closes it" {
  playtest = flat_playtest_from_scripts(["1 9 quit"])
  help = frame_after(playtest, "?", (layout.min_columns, layout.min_rows)).text()
  expect help_lines.all(((_, meaning)) => help.contains(meaning))
  expect screen_after(playtest, "?{each("n", "q", " ")}") == screen_after(playtest, "")
}

// These are in, at the edges of, and as far as can be from the level.
const places = [-1_000_000_000, -3, 1, 9, 15, 20, 39, 60, 64, 1_000_000_000]

fn script_from(choices: [u8]) -> Text {
  words: List<Text> =
    places.map(x => "{x}") + ["death restart", "death", "restart", "finish", "quit"]
  choices.map(choice => words[choice % words.size]).join(" ")
}

type Spare = Int where 0 <= it <= 40

test "no logs, actions or window size break the screen" (
  logs: List<List<u8>>,
  actions: List<Action>,
  spare_columns: Spare,
  spare_rows: Spare,
) {
  texts: List<Text> = logs.map(choices => script_from(choices))
  playtest = flat_playtest_from_scripts(texts.map(text => text[..]))
  screen = Screen {
    columns: layout.min_columns + spare_columns,
    rows: layout.min_rows + spare_rows,
  }

  var app = App.new(playtest), terminal = ui.Session.new((screen.columns, screen.rows))
  for action in actions { app.apply(action, playtest, screen) }
  frame =
    terminal.render((edit provider) => with ui.View = edit provider { show(edit app, playtest) })
  expect frame.text().lines()[screen.rows - 1].contains("? help")
}

test "the legend's colors are for the attempts that are shown, cut off or not" {
  playtest = flat_playtest_from_scripts(["1 9 death restart 1 9", "1 9"])
  expect screen_after(playtest, "").contains(" attempts 1 2 3   ×")
  expect screen_after(playtest, "t").contains(" attempts 1 2   ×")
}

// The third attempt reaches the checkpoint at 20, and falls back into the pit at 17.
const falls_back_in = "0,pos,1.5,8.5 / 2,death,17,8.5 / 3,restart / "
  + "3.1,pos,1.5,8.5 / 6,death,17,8.5 / 7,restart / "
  + "7.1,pos,1.5,8.5 / 10,pos,20.5,8.5 / 11,death,17,8.5 / 12,restart / "
  + "12.1,pos,20.5,8.5 / 20,pos,78.5,8.5 / 20,finish"

test "a tester who reached the checkpoint beyond a spot got past, though they fell back in" {
  playtest = wide_playtest_from_lines([falls_back_in])
  screen = screen_after(playtest, "")
  expect screen.contains("x 17       ■■■■■■■■ 3 of 3 attempts fail")
  expect screen.contains(" 1 got here: 0 got past first time, 1 after retrying, and 0 didn't.")
  expect screen_after(playtest, "t").contains("ann got past on try 3.")
  compared = screen_after(playtest, "c")
  expect compared.contains("Attempts that got past (1)") and compared.contains("Try 3,")
  expect playtest.sections.map(report => "{report.tally.failed} of {report.tally.judged()}")
    == ["2 of 3", "1 of 2", "0 of 1"]
}

test "a tester who began at that checkpoint and fell in didn't get past" {
  playtest = wide_playtest_from_lines([falls_back_in, "0,pos,20.5,8.5 / 1,death,17,8.5 / 2,quit"])
  screen = screen_after(playtest, "")
  expect screen.contains("4 of 4 attempts fail")
  expect screen.contains(" 2 got here: 0 got past first time, 1 after retrying, and 1 didn't.")
}
