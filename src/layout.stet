// Shares out the screen's rows.
import ./camera { Pane }

pub const min_columns = 60
pub const min_rows = 18

pub data Screen { columns: Int, rows: Int } where columns >= min_columns and rows >= min_rows

// The title, the sections, the spots, the legend and the keys.
const fixed_rows = 5

// A zoomed view also has the locator.
pub fn map_pane(screen: Screen, is_zoomed: Bool) -> Pane {
  Pane { columns: screen.columns, rows: screen.rows - fixed_rows - if is_zoomed { 1 } else { 0 } }
}
