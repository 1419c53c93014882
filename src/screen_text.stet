// The pieces that the screen's lines of text are made of, and how a line is made to fit.
import extra/tui { Color, Run, Style }
import ./geometry { Span, tile }
import ./palette

pub fn plain(text: Str) -> Run { Run { text, style: palette.plain } }

pub fn muted(text: Str) -> Run { Run { text, style: palette.muted } }

pub fn strong(text: Str) -> Run { Run { text, style: palette.strong } }

pub fn selected(text: Str) -> Run { Run { text, style: palette.selected } }

pub fn tinted(text: Str, color: Color) -> Run {
  Run { text, style: Style { ..palette.plain, color } }
}

// A row that's too long stops between two words, so that part of a number can't pass for all of it.
pub fn fitted(take runs: List<Run>, columns: Int) -> List<Run> {
  if tui.row_width(runs) <= columns { return runs }
  var kept = tui.wrap(runs, columns - 1)[0]
  tui.trim_row_end(edit kept)
  kept.push(muted("…"))
  kept
}

pub fn tiles(span: Span) -> Text {
  (first, last) = (span.left.floor_div(tile), span.right.floor_div(tile))
  if first == last { "x {first}" } else { "x {first}–{last}" }
}

pub fn seconds(time: Duration) -> Text {
  whole = time.ms() / 1000
  if whole < 60 {
    "{whole}.{time.ms() / 100 % 10}s"
  } else {
    "{whole / 60}m{(whole % 60).zero_pad(2)}s"
  }
}
