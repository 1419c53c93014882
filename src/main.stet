// stuck [--first SECONDS] MAP LOG...
//
// Shows where a level's playtesters got stuck.
import cli
import io
import screen_io { ScreenIo }
import terminal
import extra/term_ui as ui
import ./app { App }
import ./demo
import ./files
import ./playtest { Playtest }
import ./time_limit { Seconds }
import ./view

// Shows where a level's playtesters got stuck.
data Options {
  demo: Bool,            // look at a made-up playtest
  first: Seconds?,       // show only this many seconds from the start of each session
  map: cli.File?,        // the level, as text with one character for each tile
  logs: List<cli.File>,  // one CSV file for each session, with the columns time,event,x,y
} where if demo { map is none } else { logs.size > 0 }, "give a map and its logs, or just --demo"

Options is cli.Cli { first as "--first SECONDS", map as "MAP", logs as "LOG" }

// How long the program has to finish after a signal such as SIGTERM.
const time_to_stop = 5s

// Takes over the terminal, runs the view until it ends, and then puts the terminal back.
fn run_on_screen(playtest: Playtest) -> ui.Ending {
  var app = App.new(playtest)
  app.has_color = terminal.palette(:output) is not :plain | :no_color
  options = ui.Options { uses_mouse: false, uses_alt: false }
  (ending, received) = terminal.full_screen(time_to_stop, screen => with ScreenIo = screen.io() {
    ui.run(edit app, options, (edit draft, edit provider) => with ui.View = edit provider {
      view.show(edit draft, playtest)
    })
  })

  // If a signal stopped the program, it exits by that signal once main has returned.
  if received is some(signal) { Signals.exit_with_signal(signal) }
  ending
}

fn load(options: Options) -> Playtest {
  if options.map is some(map) {
    files.load(map, options.logs, options.first)
  } else {
    demo.playtest(options.first)
  }
}

fn main() -> u8 {
  options = cli.read<Options>("stuck") catch e { return cli.report(e) }
  playtest = load(options) catch e { return io.report(1, "stuck: {e.message}") }
  ending = run_on_screen(playtest) catch e {
    return io.report(1, "stuck: can't use the terminal: {e}")
  }

  match ending {
    :quit => 0
    :interrupted => 130  // as a shell reports Ctrl-C
  }
}
