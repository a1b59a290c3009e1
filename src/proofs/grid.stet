// What follows from the claims on lookups and resampling.
part of grid

// A lookup at a grid point returns exactly the stored integer.
pub proof fn lookup_is_exact_on_the_grid(grid: Grid, row: Size, column: Size) {
  require row < grid.loads.points.size, column < grid.speeds.points.size

  claim grid.lookup(grid.speeds.points[column], grid.loads.points[row]) == grid.rows[row][column]
}

// No lookup leaves the range of the table's cells.
pub proof fn lookup_is_bounded(grid: Grid, speed: Point, load: Point, low: Int, high: Int) {
  require grid.is_within(low, high)

  claim low <= grid.lookup(speed, load) <= high

  (across, down) = (grid.speeds.locate(speed), grid.loads.locate(load))
  rounding_is_bounded(grid, across, down, grid.lookup(speed, load), low, high)
}

proof fn rounding_is_bounded(
  grid: Grid,
  across: Position,
  down: Position,
  value: Int,
  low: Int,
  high: Int,
) {
  require grid.has_segments(across, down), grid.is_within(low, high)
  require is_rounding(value, grid.bilinear(across, down), across.width * down.width)

  claim low <= value <= high

  // Each of the two rows is bounded, and so is the blend of them.
  (column, row) = (across.index, down.index)
  near = blend(grid.rows[row][column], grid.rows[row][column + 1], across)
  far = blend(grid.rows[row + 1][column], grid.rows[row + 1][column + 1], across)
  blend_is_bounded(grid.rows[row][column], grid.rows[row][column + 1], across, low, high)
  blend_is_bounded(grid.rows[row + 1][column], grid.rows[row + 1][column + 1], across, low, high)
  blend_is_bounded(near, far, down, low * across.width, high * across.width)
}

proof fn blend_is_bounded(first: Int, second: Int, at: Position, low: Int, high: Int) {
  require low <= first <= high, low <= second <= high

  claim low * at.width <= blend(first, second, at) <= high * at.width
}

// A cell whose operating point is in both grids keeps its value exactly, even if points before it
// were inserted or removed.
pub proof fn unmoved_cells_are_kept(
  before: Grid,
  after: Grid,
  row: Size,
  column: Size,
  new_row: Size,
  new_column: Size,
) {
  require is_resampling(before, after)
  require row < before.rows.size, new_row < after.rows.size
  require column < before.speeds.points.size, new_column < after.speeds.points.size
  require after.loads.points[new_row] == before.loads.points[row]
  require after.speeds.points[new_column] == before.speeds.points[column]

  claim after.rows[new_row][new_column] == before.rows[row][column]

  lookup_is_exact_on_the_grid(before, row, column)
}
