// Draws the first attempts at a place next to the attempts that finally got past it. At a ledge
// it draws jumps instead.
import extra/tui { Color, Frame, Run }
import ./attempts { Attempt }
import ./camera { Viewport }
import ./comparison { Place }
import ./geometry { tile }
import ./jumps { Jump }
import ./level { Level }
import ./level_map
import ./palette
import ./picture { Picture }
import ./screen_text { fitted, plain, seconds, strong, tinted }
import ./sections { Tally, Verdict }
import ./session { Session }
import ./statistics { median }
import ./traffic { Traffic }

table Side | title: Str               | jumps_title: Str {
  first    | "First attempts"         | "First jumps"
  success  | "Attempts that got past" | "Jumps that got past"
}

// One tester's try on one side. `index` is among their session's attempts, or at a ledge, its
// jumps.
data Pick { session: read Session, index: Size, verdict: Verdict, try_number: Size }

fn Pick.attempt(self) -> read Attempt { @session.attempts[@index] }

fn Pick.jump(self) -> read Jump { @session.jumps[@index] }

fn picks(side: Side, place: Place, sessions: [Session], level: Level) -> List<Pick> {
  // A side has each tester's first try that belongs on it, and no other.
  claim result.map(pick => (pick.session, pick.index, pick.verdict))
    == sessions.flat_map(session => first_for(side, session, place.verdicts(session, level)))

  var found = List<Pick>()
  for session in sessions {
    history = place.history(session, level) else continue
    (index, try_number) = match side {
      :first => (history.first, Size(1))
      :success => (history.success else continue, history.tries)
    }

    found.push(Pick { session, index, verdict: place.verdicts(session, level)[index], try_number })
  }

  found
}

spec fn first_for(side: Side, session: Session, verdicts: [Verdict]) -> [(Session, Size, Verdict)] {
  at = verdicts.find_where(verdict => match side {
    :first => verdict != :absent
    :success => verdict == :passed
  }) else return []

  [(session, at, verdicts[at])]
}

// Both sides have the same view, with a title above it and a summary below.
pub fn draw(edit frame: Frame, level: Level, place: Place, sessions: [Session], view: Viewport) {
  for row in 0..frame.rows { frame.put(0, row, " ".repeat(frame.columns), palette.plain) }
  for side in Side.all {
    left = if side is :first { 0 } else { frame.columns - view.pane.columns }
    chosen = picks(side, place, sessions, level)
    room = view.pane.columns - 1
    title = if place is :ledge(_) { side.jumps_title } else { side.title }
    frame.put_row(left + 1, 0, fitted([strong("{title} ({chosen.size})")], room))
    frame.put_frame(left, 1, picture_of(chosen, level, place, view))
    caption = plain(summary(side, chosen, level, place))
    frame.put_row(left + 1, view.pane.rows + 1, fitted([caption], room))
  }
}

fn picture_of(chosen: [Pick], level: Level, place: Place, view: Viewport) -> Frame {
  var picture = Picture.new(level, view)

  // Failures go on top, since they're what there is to learn from.
  for verdict in [Verdict.unknown, Verdict.passed, Verdict.failed] {
    var traffic = Traffic.new(view)
    for pick in chosen {
      if pick.verdict != verdict { continue }
      if place is :ledge(_) {
        traffic.add_path(pick.jump().path)
      } else {
        traffic.add_attempt(pick.attempt())
      }
    }

    picture.add_lines(traffic, _ => color_of(verdict))
  }

  if place is not :ledge(_) {
    for pick in chosen { level_map.add_outcome(edit picture, pick.attempt(), level) }
  }

  picture.frame
}

table color_of(verdict: Verdict) -> Color {
  :passed             => :numbered(80)
  :failed             => palette.hard
  :unknown or :absent => :numbered(246)
}

fn summary(side: Side, chosen: [Pick], level: Level, place: Place) -> Text {
  if chosen.is_empty() {
    return if side is :first { "Nobody got here" } else { "Nobody got past" }
  }

  if place is :ledge(_) { return summary_of_jumps(side, chosen) }
  match side {
    :first => {
      var tally = Tally {}
      for pick in chosen { tally.add(pick.verdict) }
      cut_off: Text = if tally.unknown > 0 { ", {tally.unknown} cut off" } else { "" }
      "{tally.failed} failed, {tally.passed} got past{cut_off}"
    }
    :success => {
      times = chosen.map(pick => place.time_to_cross(pick.attempt(), level).ms())
      "{typical_try(chosen)}, {seconds(Duration.from_ms(median(times)))} to cross"
    }
  }
}

fn summary_of_jumps(side: Side, chosen: [Pick]) -> Text {
  match side {
    :first => {
      misses = chosen.filter(pick => pick.verdict is :failed)
      from: Text = if misses.is_empty() { "" } else { " {typical_takeoff(misses)}" }
      "{misses.size} missed{from}, {chosen.count(pick => pick.verdict is :passed)} got past"
    }
    :success => "{typical_try(chosen)}, {typical_takeoff(chosen)}"
  }
}

fn typical_try(chosen: [Pick]) -> Text {
  lead = if chosen.size == 1 { "Try" } else { "Median: try" }
  "{lead} {median(chosen.map(pick => Int(pick.try_number)))}"
}

// A takeoff is in one of the map's columns, so its x is never negative.
fn typical_takeoff(chosen: [Pick]) -> Text {
  x = median(chosen.map(pick => Int(pick.jump().takeoff().x)))
  "from x {x / tile}.{x % tile * 10 / tile}"
}

pub fn legend(place: Place) -> List<Run> {
  (failed, unknown) = if place is :ledge(_) {
    ("missed", "unsettled")
  } else {
    ("failed here", "cut off")
  }

  [(Verdict.failed, failed), (Verdict.passed, "got past"), (Verdict.unknown, unknown)].map(
    ((verdict, title)) => tinted(" ⠤⠤ {title} ", color_of(verdict))
  )
}
