// Shares out the screen's rows.
import ./camera { Pane }

pub const min_columns = 60
pub const min_rows = 18

pub data Screen { columns: Int, rows: Int } where columns >= min_columns and rows >= min_rows

// The title, the sections, the spots, the legend, the tabs, the selection's details and the keys.
const fixed_rows = 7

pub data Layout { map: Pane, list_rows: Int }

pub type Mode = whole | zoomed | comparing

// Only the whole level does without the locator, and has much room for the list. A comparison has
// two maps, whose titles and summaries take the rows of the sections and spots.
pub fn Layout.new(screen: Screen, mode: Mode) -> Layout {
  list_rows = if mode is :whole { screen.rows / 3 - 3 } else { max(screen.rows / 6 - 3, 1) }
  rows = screen.rows - fixed_rows - list_rows - if mode is :whole { 0 } else { 1 }
  columns = if mode is :comparing { (screen.columns - 1) / 2 } else { screen.columns }
  Layout { map: Pane { columns, rows }, list_rows }
}
