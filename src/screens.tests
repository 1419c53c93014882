// Runs the view with no terminal.
import extra/term_ui as ui
import extra/tui { Frame }
import ./app { App }
import ./playtest { Playtest }
import ./view { show }

pub fn frame_after(playtest: Playtest, keys: Str, size: (Int, Int) = (80, 24)) -> Frame {
  var app = App.new(playtest), terminal = ui.Session.new(size)
  _ = terminal.render((edit provider) => with ui.View = edit provider { show(edit app, playtest) })
  terminal.send_keys(keys, uses_alt: false)
  terminal.render((edit provider) => with ui.View = edit provider { show(edit app, playtest) })
}

// Returns the screen with one space between its words.
pub fn said(playtest: Playtest, keys: Str = "") -> Text {
  frame_after(playtest, keys).text().words().list().join(" ")
}
