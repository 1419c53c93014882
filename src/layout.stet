// Shares out the screen's rows.
import ./camera { Pane }

pub const min_columns = 60
pub const min_rows = 18

pub data Screen { columns: Int, rows: Int } where columns >= min_columns and rows >= min_rows

// The title is above the map, and the legend and keys are below it.
pub fn map_pane(screen: Screen) -> Pane { Pane { columns: screen.columns, rows: screen.rows - 3 } }
