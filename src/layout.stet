// Shares out the screen's rows.
import ./camera { Pane }

pub const min_columns = 60
pub const min_rows = 18

pub data Screen { columns: Int, rows: Int } where columns >= min_columns and rows >= min_rows

// The title, the sections, the spots, the legend, the tabs, the selection's details and the keys.
const fixed_rows = 7

pub data Layout { map: Pane, list_rows: Int }

// A zoomed view has a row for the locator, and gives most of the list's rows to the map.
pub fn Layout.new(screen: Screen, is_zoomed: Bool) -> Layout {
  list_rows = if is_zoomed { max(screen.rows / 6 - 3, 1) } else { screen.rows / 3 - 3 }
  map_rows = screen.rows - fixed_rows - list_rows - if is_zoomed { 1 } else { 0 }
  Layout { map: Pane { columns: screen.columns, rows: map_rows }, list_rows }
}
