// A Session runs the view with no terminal.
import extra/tui { Frame }
import ./scripts { playtest_of }

fn frame_after(playtest: Playtest, keys: Str, size: (Int, Int) = (80, 24)) -> Frame {
  var app = App.new(playtest), terminal = ui.Session.new(size)
  _ = terminal.render((edit provider) => with ui.View = edit provider { show(edit app, playtest) })
  terminal.send_keys(keys, uses_alt: false)
  terminal.render((edit provider) => with ui.View = edit provider { show(edit app, playtest) })
}

fn screen_after(playtest: Playtest, keys: Str) -> Text { frame_after(playtest, keys).text() }

test "the title counts each ending" {
  screen = screen_after(playtest_of(["1 60 finish", "1 9 quit", "quit", "1 9"]), "")
  expect screen.contains("flat  4 sessions: 1 finished, 2 quit, 1 cut off")
}

test "zooming and panning change the picture, and 0 brings back the whole level" {
  playtest = playtest_of(["1 60 finish"])
  whole = screen_after(playtest, "")
  expect screen_after(playtest, "++") != whole
  expect screen_after(playtest, "++l") != screen_after(playtest, "++")
  expect screen_after(playtest, "++l0") == whole
}

test "a small window asks for more room" {
  expect frame_after(playtest_of([""]), "+", (50, 10)).text().contains("at least 60 by 18")
}
