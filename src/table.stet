// A lookup table.
import ./axis { Axis }
import ./grid { Grid, is_resampling }
import ./numbers { Cell, Name, Point }

// The values that a table may hold. Both ends are included.
pub data Range { low: Cell, high: Cell } where low <= high

// A table may go up or down by at most `rise` counts for each `run` units of an axis.
pub data Slope { rise: Cell, run: Point } where rise >= 0 and run >= 1

// The difference between two cells.
pub type Step = Int where -(1 << 32) < it < 1 << 32

pub fn Slope.allows(self, step: Step, gap: Point) -> Bool { step.abs() * @run <= @rise * gap }

// An axis that a table has been regridded from. former_axes.stet explains these.
pub data FormerAxis { name: Name, version: Int }

// The grid has its own copy of each axis, so a table can be looked up by itself. A Calibration
// keeps those copies equal to the named axes.
pub data Table {
  speed_axis: Name,
  load_axis: Name,
  grid: Grid,
  range: Range = Range { low: Cell.min_value(), high: Cell.max_value() },
  speed_slope: Slope? = none,
  load_slope: Slope? = none,
  version: Int = 0,  // See `Calibration.next_version`.
  former_axes: Frozen<List<FormerAxis>> = Frozen.of([]),
}

pub fn Table.uses_axis(self, name: Name) -> Bool { @speed_axis == name or @load_axis == name }

// Returns the table resampled onto new points for the named axis.
pub fn Table.on_reshaped_axis(self, name: Name, reshaped: Axis, version: Int) -> Table {
  claim result == Table { ..self, grid: result.grid, version }
  claim result.grid.speeds == if @speed_axis == name { reshaped } else { @grid.speeds }
  claim result.grid.loads == if @load_axis == name { reshaped } else { @grid.loads }
  claim is_resampling(@grid, result.grid)

  speeds = if @speed_axis == name { reshaped } else { @grid.speeds }
  loads = if @load_axis == name { reshaped } else { @grid.loads }
  Table { ..self, grid: @grid.resampled(speeds, loads), version }
}
