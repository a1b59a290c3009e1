// A lookup table.
import ./grid { Grid }
import ./numbers { Name }

// The grid has its own copy of each axis, so a table can be looked up by itself. A Calibration
// keeps those copies equal to the named axes.
pub data Table {
  speed_axis: Name,
  load_axis: Name,
  grid: Grid,
  // Counts the edits, so that one conflicts with another session's even if it changed no cell.
  version: Int = 0,
}
