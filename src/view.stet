// What the screen shows, and what each key does.
import extra/term_ui as ui
import extra/tui { Frame, Key, Run, Style }
import ./app { Action, App }
import ./camera { Viewport }
import ./layout { Mode, Screen }
import ./level_map
import ./lists
import ./palette
import ./playtest { Playtest }
import ./rulers
import ./screen_text { fitted }
import ./side_by_side
import ./title_bar

table action_for(key: Key) -> Action? {
  :char('+') or :char('=') => :zoom_in
  :char('-')               => :zoom_out
  :char('0')               => :whole_level
  :escape                  => :back
  :char('?')               => :help
  :char('c')               => :compare
  :left or :char('h')      => :left
  :right or :char('l')     => :right
  :up or :char('k')        => :up
  :down or :char('j')      => :down
  :char('n')               => :next
  :char('p')               => :previous
  :enter                   => :open
  :tab                     => :next_list
  :char('t')               => :next_tester
  :char('T')               => :previous_tester
  :char('a')               => :everyone
  else                     => none
}

// The keys that matter most come first, since a narrow window cuts the line short.
table key_hints(mode: Mode) -> Str {
  :whole     => " ? help  q quit  ↑↓ select  Enter zoom to it  c compare  Tab list  t tester"
  :zoomed    => " ? help  Esc back  n/p jump  c compare  +/- zoom  arrows move  t tester"
  :comparing => " ? help  Esc back  t/T tester  a everyone  n/p jump  +/- zoom  arrows move"
}

const help_lines: List<(Text, Text)> = [
  ("n  p", "jump to the next or previous in the list"),
  ("Enter", "zoom to the selected row"),
  ("Tab", "list trouble spots, sections or testers"),
  ("c", "compare first attempts with successes"),
  ("t  T  a", "show the next tester, the previous, or all"),
  ("+  -  0", "zoom in, zoom out, or see the whole level"),
  ("arrows", "select, or move when zoomed (also h j k l)"),
  ("Esc  q", "go back, or quit"),
  ("", ""),
  ("hard", "attempts often end in a death or restart"),
  ("hard jump", "jumps from one ledge often miss"),
  ("confusing", "testers go back and forth in one attempt"),
  ("quit", "testers stop playing, short of the finish"),
  ("v miss", "a jump landed short, and they went back up"),
  ("% fail", "out of the attempts that reached a section"),
]

pub fn show(edit app: App, playtest: Playtest) {
  ui.with_size((columns, rows) => {
    if columns < layout.min_columns or rows < layout.min_rows {
      return ui.text("Make the window at least {layout.min_columns} by {layout.min_rows}.")
    }

    screen = Screen { columns, rows }
    ui.intercept_keys(event => handle(event, edit app, playtest, screen))
    ui.column(height: :fill, style: palette.plain, () => {
      ui.styled_text(title_bar.runs(app, playtest, columns), wraps: false)
      view = app.camera.viewport(playtest.level, app.layout(screen).map)
      if app.is_zoomed() { strip(rulers.locator(playtest, view.span(), columns)) }
      if app.is_comparing { two_maps(app, playtest, view) } else { map(app, playtest, view) }
      list(app, playtest, screen)
      ui.label(key_hints(app.mode()), style: palette.muted)
    })

    if app.is_showing_help { help_dialog() }
  })

  if ui.is_pressed(:char('q')) { ui.quit() }
}

// Returns whether the event was used. Any key closes the help, and does nothing else.
fn handle(event: tui.Event, edit app: App, playtest: Playtest, screen: Screen) -> Bool {
  :key(key, :plain) = event else return false
  if app.is_showing_help {
    app.is_showing_help = false
  } else {
    app.apply(action_for(key) else return false, playtest, screen)
  }

  true
}

// It's as wide as the window, so that its edge can't cover part of a number.
fn help_dialog() {
  ui.dialog("help", "Help (any key closes it)", width: :fill, () => {
    for (term, meaning) in help_lines {
      ui.styled_text(
        [Run { text: term.pad_end(11), style: Style { bold: true } }, Run { text: meaning }],
        wraps: false,
      )
    }
  })
}

fn map(app: App, playtest: Playtest, view: Viewport) {
  ui.canvas(height: :fixed(view.pane.rows), (edit frame) => {
    frame.put_frame(0, 0, level_map.draw(playtest.level, app.shown(playtest), view, app.has_color))
  })

  strip(rulers.section_strip(playtest, view))
  strip(rulers.spot_strip(playtest.spots, app.selected_spot(playtest), view))
  scale = level_map.scale_for(playtest.level, app.shown(playtest))
  ui.styled_text(level_map.legend(scale, view.pane.columns), wraps: false)
}

fn two_maps(app: App, playtest: Playtest, view: Viewport) {
  ui.canvas(height: :fixed(view.pane.rows + 2), (edit frame) => {
    side_by_side.draw(edit frame, playtest.level, app.place(playtest), app.shown(playtest), view)
  })

  ui.styled_text(side_by_side.legend(app.place(playtest)), wraps: false)
}

fn list(app: App, playtest: Playtest, screen: Screen) {
  ui.styled_text(fitted(lists.tabs(app, playtest), screen.columns), wraps: false)
  ui.canvas(
    height: :fixed(app.layout(screen).list_rows),
    (edit frame) => lists.draw(edit frame, app, playtest),
  )
  ui.styled_text(fitted([lists.details(app, playtest)], screen.columns), wraps: false)
}

fn strip(content: Frame) {
  ui.canvas(height: :fixed(content.rows), (edit frame) => frame.put_frame(0, 0, content))
}
