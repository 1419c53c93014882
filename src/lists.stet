// The lists below the map, and the line that says more about the selected row.
import extra/tui { Frame, Run, Style }
import ./app { App, Listing }
import ./comparison { Place }
import ./geometry { tile }
import ./level { Level }
import ./palette
import ./playtest { Playtest, SectionReport }
import ./screen_text { fitted, muted, plain, seconds, selected, tiles, tinted }
import ./session { Session }
import ./spots { Spot }

const bar_width = 8

pub fn tabs(app: App, playtest: Playtest) -> List<Run> {
  var runs = List<Run>()
  for listing in Listing.all {
    tab = " {listing.title} ({count_of(listing, playtest)}) "
    runs.push(if listing == app.listing { selected(tab) } else { muted(tab) })
  }

  doubtful = playtest.sessions.count(session => not session.warnings.is_empty())
  if doubtful > 0 {
    runs.push(tinted(" ! {doubtful.with_noun("log", "logs")} to check", palette.warning))
  }

  runs
}

fn count_of(listing: Listing, playtest: Playtest) -> Size {
  match listing {
    :spots => playtest.spots.size
    :sections => playtest.sections.size
    :testers => playtest.sessions.size
  }
}

// Draws as many rows as fit, with the selected one as near the middle as it can be.
pub fn draw(edit frame: Frame, app: App, playtest: Playtest) {
  count = count_of(app.listing, playtest) + if app.listing is :testers { 1 } else { 0 }
  first = (app.selected_row() - frame.rows / 2).clamp(0, max(count - frame.rows, 0))
  for line in 0..frame.rows {
    index = first + line
    is_selected = index < count and index == app.selected_row()
    style = if is_selected { palette.selected } else { palette.plain }
    frame.put(0, line, " ".repeat(frame.columns), style)
    if is_selected { frame.put(0, line, "▸", style) }
    if index >= count { continue }

    runs = fitted(row(app.listing, index, playtest), frame.columns - 1)
    frame.put_row(1, line, runs.map(run => Run {
      ..run,
      style: Style { ..run.style, background: style.background },
    }))
  }

  if count == 0 {
    frame.put(1, 0, "No trouble spots were found.", palette.plain)
  }
}

fn row(listing: Listing, index: Size, playtest: Playtest) -> List<Run> {
  match listing {
    :spots => spot_row(index + 1, playtest.spots[index])
    :sections => section_row(index + 1, playtest.sections[index], playtest)
    :testers if index == 0 => [plain(" Everyone")]
    :testers => tester_row(playtest.sessions[index - 1])
  }
}

fn spot_row(number: Int, spot: Spot) -> List<Run> {
  look = palette.look_of(spot.trouble)
  (part, whole) = match spot.trouble {
    :hard(failures, attempts) => (failures, attempts)
    :hard_jump(_, misses, settled) => (misses, settled)
    :confusing(_) | :quitting(_) => (spot.testers, spot.visitors)
  }

  story: Text = match spot.trouble {
    :hard(_, _) => "attempts fail, by {spot.testers.with_noun("tester", "testers")}"
    :hard_jump(_, _, _) => "jumps miss, by {spot.testers.with_noun("tester", "testers")}"
    :confusing(time) => "testers wander, for about {seconds(time)}"
    :quitting(0) => "testers quit"
    :quitting(after_dying) => "testers quit, {after_dying} after a death"
  }

  [
    plain("{number} ".pad_start(3)),
    tinted("{look.symbol.glyph} {look.title}".pad_end(12), look.symbol.color),
    muted(tiles(spot.span).pad_end(11)),
    tinted(bar(part, whole), look.symbol.color),
    plain(" {part} of {whole} {story}"),
  ]
}

fn section_row(number: Int, report: SectionReport, playtest: Playtest) -> List<Run> {
  tally = report.tally
  rate: Text = if tally.failure_percent() is some(percent) {
    "{"{percent}%".pad_start(4)}  {tally.failed} of {tally.judged()} attempts fail"
  } else {
    "   -  no attempts to go by"
  }

  var runs: List<Run> = [
    plain("{number} ".pad_start(3)),
    muted(tiles(report.section.span(playtest.level)).pad_end(11)),
    tinted(bar(tally.failed, tally.judged()), palette.hard),
    plain(" {rate}"),
  ]

  if report.misses > 0 {
    runs.push(tinted("  {report.misses.with_noun("miss", "misses")}", palette.hard_jump))
  }

  if report.wanders > 0 {
    runs.push(tinted("  {report.wanders.with_noun("wander", "wanders")}", palette.confusing))
  }

  if report.quits > 0 { runs.push(tinted("  {report.quits} quit", palette.quitting)) }
  if tally.unknown > 0 { runs.push(muted("  {tally.unknown} cut off")) }
  runs
}

fn tester_row(session: Session) -> List<Run> {
  name = tui.truncate(session.name, 18)
  ending = session.ending.title.pad_end(9)
  [
    tinted(if session.warnings.is_empty() { " " } else { "!" }, palette.warning),
    plain("{name}{" ".repeat(19 - tui.display_width(name))}"),
    if session.ending is :quit { tinted(ending, palette.quitting) } else { plain(ending) },
    muted("{seconds(session.play_time()).pad_start(7)}  "),
    plain(session.attempts.size.with_noun("attempt", "attempts").pad_end(14)),
    plain(session.death_count().with_noun("death", "deaths").pad_end(12)),
    plain(session.wanders.size.with_noun("wander", "wanders")),
  ]
}

pub fn details(app: App, playtest: Playtest) -> Run {
  if app.tester is some(index) {
    session = playtest.sessions[index]
    if app.listing is :testers { return tester_details(session) }
    return muted(" {session.name} {own_progress(app.place(playtest), session, playtest.level)}.")
  }

  if app.listing is :testers { return muted(" Pick a tester to see their paths alone.") }
  muted(" {progress(app.place(playtest), playtest.sessions, playtest.level)}")
}

fn tester_details(session: Session) -> Run {
  if not session.warnings.is_empty() {
    return tinted(
      " Check this log: {session.warnings.map(each => each.message).join("; ")}.",
      palette.warning,
    )
  }

  x = session.last_point.x.floor_div(tile)
  match session.ending {
    :finished => muted(" {session.name} finished the level.")
    :quit => muted(" {session.name} quit at x {x}.")
    :cut_off if session.cut_off_by is some(limit) =>
      muted(" The first {limit}s end at x {x}, and the log goes on.")
    :cut_off => muted(" The log stops at x {x}, with no finish or quit.")
  }
}

fn own_progress(place: Place, session: Session, level: Level) -> Text {
  history = place.history(session, level) else return "never got here"
  if history.success is not none { return "got past on try {history.tries}" }
  tries = history.tries.with_noun("try", "tries")
  if session.ending is :cut_off {
    "was cut off after {tries}"
  } else {
    "didn't get past in {tries}"
  }
}

fn progress(place: Place, sessions: [Session], level: Level) -> Text {
  counts = place.progress(sessions, level)
  if counts.got_here() == 0 { return "Nobody got here." }
  past = "{counts.first_time} got past first time, {counts.after_retrying} after retrying"
  never_past: Text = if counts.cut_off == 0 {
    "and {counts.stuck} didn't"
  } else {
    "{counts.stuck} didn't, {counts.cut_off} cut off"
  }

  "{counts.got_here()} got here: {past}, {never_past}."
}

// Anything above nothing gets a block, and anything short of all leaves a gap.
fn bar(part: Int, whole: Int) -> Text {
  filled = if part == 0 { 0 } else { max(part * bar_width / whole, 1) }
  "■".repeat(filled) + "·".repeat(bar_width - filled)
}
