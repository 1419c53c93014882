// Draws the first tries at a place next to the tries that finally got past it. They're jumps at a
// ledge, and attempts anywhere else.
import extra/tui { Color, Frame, Run }
import ./attempts { Attempt }
import ./camera { Viewport }
import ./comparison { Pick, Place, Side }
import ./geometry { tile }
import ./jumps { Jump }
import ./level { Level }
import ./level_map
import ./palette
import ./picture { Picture }
import ./screen_text { fitted, plain, seconds, strong, tinted }
import ./sections { Tally, Verdict }
import ./session { Session }
import ./statistics { median }
import ./traffic { Traffic }

// What one side shows.
data Panel { title: Text, picture: Picture, summary: Text }

// Both sides have the same view, with a title above it and a summary below.
pub fn draw(edit frame: Frame, level: Level, place: Place, sessions: [Session], view: Viewport) {
  for row in 0..frame.rows { frame.put(0, row, " ".repeat(frame.columns), palette.plain) }
  for side in Side.all {
    panel = match place.picks(side, sessions, level) {
      :attempts(picks) => attempts_panel(side, picks, place, level, view)
      :jumps(picks) => jumps_panel(side, picks, level, view)
    }

    left = if side is :first { 0 } else { frame.columns - view.pane.columns }
    room = view.pane.columns - 1
    frame.put_row(left + 1, 0, fitted([strong(panel.title)], room))
    frame.put_frame(left, 1, panel.picture.frame)
    frame.put_row(left + 1, view.pane.rows + 1, fitted([plain(panel.summary)], room))
  }
}

fn attempts_panel(
  side: Side,
  picks: [Pick<Attempt>],
  place: Place,
  level: Level,
  view: Viewport,
) -> Panel {
  var picture =
    picture_of(picks, level, view, (edit traffic, attempt) => traffic.add_attempt(attempt))
  for pick in picks { level_map.add_outcome(edit picture, pick.chosen, level) }

  title = if side is :first { "First attempts" } else { "Attempts that got past" }
  Panel {
    title: "{title} ({picks.size})",
    picture,
    summary: attempts_summary(side, picks, place, level),
  }
}

fn attempts_summary(side: Side, picks: [Pick<Attempt>], place: Place, level: Level) -> Text {
  if picks.is_empty() { return nobody(side) }
  match side {
    :first => {
      var tally = Tally {}
      for pick in picks { tally.add(pick.verdict) }
      cut_off: Text = if tally.unknown > 0 { ", {tally.unknown} cut off" } else { "" }
      "{tally.failed} failed, {tally.passed} got past{cut_off}"
    }
    :success => {
      times = picks.map(pick => place.time_to_cross(pick.chosen, level).ms())
      "{typical_try(picks)}, {seconds(Duration.from_ms(median(times)))} to cross"
    }
  }
}

fn jumps_panel(side: Side, picks: [Pick<Jump>], level: Level, view: Viewport) -> Panel {
  picture = picture_of(picks, level, view, (edit traffic, jump) => traffic.add_path(jump.path))
  title = if side is :first { "First jumps" } else { "Jumps that got past" }
  Panel { title: "{title} ({picks.size})", picture, summary: jumps_summary(side, picks) }
}

fn jumps_summary(side: Side, picks: [Pick<Jump>]) -> Text {
  if picks.is_empty() { return nobody(side) }
  match side {
    :first => {
      misses = picks.filter(pick => pick.verdict is :failed)
      from: Text = if misses.is_empty() { "" } else { " {typical_takeoff(misses)}" }
      "{misses.size} missed{from}, {picks.count(pick => pick.verdict is :passed)} got past"
    }
    :success => "{typical_try(picks)}, {typical_takeoff(picks)}"
  }
}

// A takeoff is in one of the map's columns, so its x is never negative.
fn typical_takeoff(picks: [Pick<Jump>]) -> Text {
  x = median(picks.map(pick => Int(pick.chosen.takeoff().x)))
  "from x {x / tile}.{x % tile * 10 / tile}"
}

table nobody(side: Side) -> Str {
  :first   => "Nobody got here"
  :success => "Nobody got past"
}

fn typical_try<T>(picks: [Pick<T>]) -> Text {
  lead = if picks.size == 1 { "Try" } else { "Median: try" }
  "{lead} {median(picks.map(pick => Int(pick.try_number)))}"
}

fn picture_of<T>(
  picks: [Pick<T>],
  level: Level,
  view: Viewport,
  add: fn(edit Traffic, T),
) -> Picture {
  var picture = Picture.new(level, view)

  // Failures go on top, since they're what there is to learn from.
  for verdict in [Verdict.unknown, Verdict.passed, Verdict.failed] {
    var traffic = Traffic.new(view)
    for pick in picks {
      if pick.verdict == verdict { add(edit traffic, pick.chosen) }
    }

    picture.add_lines(traffic, _ => color_of(verdict))
  }

  picture
}

table color_of(verdict: Verdict) -> Color {
  :passed             => :numbered(80)
  :failed             => palette.hard
  :unknown or :absent => :numbered(246)
}

pub fn legend(place: Place) -> List<Run> {
  (failed, unknown) = if place is :ledge(_) {
    ("missed", "unsettled")
  } else {
    ("failed here", "cut off")
  }

  [(Verdict.failed, failed), (Verdict.passed, "got past"), (Verdict.unknown, unknown)].map(
    ((verdict, title)) => tinted(" ⠤⠤ {title} ", color_of(verdict))
  )
}
