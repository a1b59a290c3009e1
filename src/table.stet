// A lookup table.
import ./grid { Grid }
import ./numbers { Name }

// The grid has its own copy of each axis, so a table can be looked up by itself. A Calibration
// keeps those copies equal to the named axes.
pub data Table { speed_axis: Name, load_axis: Name, grid: Grid }
