// The main map: the level, everyone's paths, and a symbol wherever something happened.
import extra/tui { Frame, Run, Style }
import ./attempts { Attempt }
import ./camera { Viewport }
import ./heat { Scale }
import ./level { Level }
import ./palette { Symbol }
import ./picture { Picture }
import ./screen_text { muted }
import ./sections
import ./session { Session }
import ./traffic { Traffic }

// The scale doesn't depend on the view, so that colors keep their meaning as it moves.
pub fn scale_for(level: Level, sessions: [Session]) -> Scale {
  reached = sections.sections_of(level).map(section => section.tally(sessions).reached())
  Scale.up_to(reached.max() else panic("a level has a section"))
}

// Without color, blocks of traffic would look like ground, so paths are lines at every zoom.
pub fn draw(level: Level, sessions: [Session], view: Viewport, has_color: Bool = true) -> Frame {
  var traffic = Traffic.new(view), picture = Picture.new(level, view)
  for session in sessions {
    for attempt in session.attempts { traffic.add_attempt(attempt) }
  }

  scale = scale_for(level, sessions)
  if view.is_close() or not has_color {
    picture.add_lines(traffic, count => scale.color(count))
  } else {
    picture.add_heat(traffic, scale)
  }

  add_symbols(edit picture, level, sessions)
  picture.frame
}

// Where symbols share a cell, a quit covers a death, and either covers the end of a cut-off log.
// They all cover a miss.
fn add_symbols(edit picture: Picture, level: Level, sessions: [Session]) {
  for session in sessions {
    for jump in session.jumps {
      if jump.is_miss() { picture.add_symbol(:miss, jump.last_point(), level) }
    }
  }

  for session in sessions {
    if session.ending is :cut_off { picture.add_symbol(:cut_off, session.last_point, level) }
  }

  for session in sessions {
    for wander in session.wanders {
      for turn in wander.turns { picture.add_symbol(:turn, turn, level) }
    }

    for attempt in session.attempts {
      if attempt.outcome is :died | :restarted { add_outcome(edit picture, attempt, level) }
    }
  }

  for session in sessions {
    if session.ending is :quit { picture.add_symbol(:quit, session.last_point, level) }
  }
}

pub fn add_outcome(edit picture: Picture, attempt: Attempt, level: Level) {
  symbol: Symbol = match attempt.outcome {
    :died => :death
    :restarted => :restart
    :quit => :quit
    :cut_off => :cut_off
    :finished => return
  }

  picture.add_symbol(symbol, attempt.last_point(), level)
}

// A scale with long numbers takes room from the gaps, and then from its own label. The label only
// goes if that lets every symbol fit. Otherwise the window cuts the line short either way, and the
// label is needed to say what the numbers are.
pub fn legend(scale: Scale, columns: Int) -> List<Run> {
  roomy = legend_with(" attempts ", "  ", scale)
  if tui.row_width(roomy) <= columns { return roomy }

  (tight, unlabeled) = (legend_with(" attempts ", " ", scale), legend_with(" ", " ", scale))
  if tui.row_width(unlabeled) <= columns < tui.row_width(tight) { unlabeled } else { tight }
}

fn legend_with(label: Str, gap: Str, scale: Scale) -> List<Run> {
  var runs: List<Run> = [muted(label)]
  for band in scale.bands {
    runs.push(Run {
      text: "{band.least} ",
      style: Style { color: palette.sky, background: band.color },
    })
  }

  for symbol in Symbol.all {
    runs.push(Run {
      text: "{gap}{symbol.glyph}",
      style: Style { ..palette.strong, color: symbol.color },
    })

    runs.push(muted(" {symbol.title}"))
  }

  runs
}
