// The top line: the level's name, how the sessions ended, and the tester who's shown alone.
import extra/tui { Run }
import ./app { App }
import ./endings
import ./playtest { Playtest }
import ./screen_text { fitted, plain, selected, strong }

const max_name_columns = 16

pub fn runs(app: App, playtest: Playtest, columns: Int) -> List<Run> {
  (totals, tester) = (totals_of(playtest), tester_tag(app, playtest))
  spare = columns - tui.display_width("   {totals}") - tui.row_width(tester)
  name = tui.truncate(playtest.title, name_columns(playtest, spare))
  heading = strong(if name.is_empty() { " " } else { " {name}  " })
  fitted([heading, plain(totals)], columns) + tester
}

fn totals_of(playtest: Playtest) -> Text {
  limit: Text = if playtest.limit is some(seconds) { "first {seconds}s of " } else { "" }
  sessions = playtest.sessions.size.with_noun("session", "sessions")
  counts = endings.count(playtest.sessions)
  "{limit}{sessions}: {counts.finished} finished, {counts.quit} quit, {counts.cut_off} cut off"
}

fn tester_tag(app: App, playtest: Playtest) -> List<Run> {
  index = app.tester else return []
  [plain("  "), selected(" only {playtest.sessions[index].name} ")]
}

// A limit makes the totals much longer, so then the name only has what they leave spare.
fn name_columns(playtest: Playtest, spare: Int) -> Size {
  if playtest.limit is none { max_name_columns } else { spare.clamp(0, max_name_columns) }
}
