// Edits to a region of a grid. Each returns a new grid, so one that's refused changes nothing.
import ./axis { Axis }
import ./grid { Grid }
import ./numbers { Cell, Point, round_quotient }
import ./rejection { Rejection }

// Both ends are included, and they needn't be points of an axis.
pub data Span { low: Point, high: Point }
pub data Region { speeds: Span, loads: Span }

pub type Factor = Decimal(6)
const factor_units = 1_000_000

fn Span.has(self, point: Point) -> Bool { @low <= point <= @high }

fn Region.has_cell(self, grid: Grid, row: Size, column: Size) -> Bool {
  @loads.has(grid.loads.points[row]) and @speeds.has(grid.speeds.points[column])
}

pub fn Region.cell_count(self, grid: Grid) -> Int {
  count_points(grid.loads, @loads) * count_points(grid.speeds, @speeds)
}

fn count_points(axis: Axis, span: Span) -> Int { axis.points.count(point => span.has(point)) }

// `after` has the axes of `before`, and its cells too outside the region.
pub spec fn differs_only_in(region: Region, before: Grid, after: Grid) -> Bool {
  after.speeds == before.speeds
    and after.loads == before.loads
    and every row, cells in before.rows {
      every column, cell in cells {
        region.has_cell(before, row, column) or after.rows[row][column] == cell
      }
    }
}

// Gives each cell of the region the value for its row and column. Every edit goes through here, so
// none can store a value that overflows.
inline fn rewrite(grid: Grid, region: Region, value: fn(Size, Size) -> i128) -> Grid {
  if region.cell_count(grid) == 0 { fail Rejection.empty }
  Grid.filled_by(grid.speeds, grid.loads, (row, column) => {
    if region.has_cell(grid, row, column) { value(row, column) } else { grid.rows[row][column] }
  })
}

// `values` has either one value for the whole region, or one for each cell, a row at a time.
pub fn set(grid: Grid, region: Region, values: [Cell]) -> Grid {
  claim if succeeds { differs_only_in(region, grid, result) }

  if values is [only] { return rewrite(grid, region, (_, _) => only) }
  if values.size != region.cell_count(grid) { fail Rejection.size }
  top = grid.loads.points.count(load => load < region.loads.low)
  left = grid.speeds.points.count(speed => speed < region.speeds.low)
  width = count_points(grid.speeds, region.speeds)
  rewrite(grid, region, (row, column) => values[(row - top) * width + column - left])
}

pub fn scale(grid: Grid, region: Region, factor: Factor) -> Grid {
  claim if succeeds { differs_only_in(region, grid, result) }

  // Each scaled cell is within half a count of the exact product, so none was wrapped or clamped.
  claim if succeeds {
    every row, cells in grid.rows {
      every column, cell in cells {
        if region.has_cell(grid, row, column) {
          -500_000 < result.rows[row][column] * 1_000_000 - cell * factor.units <= 500_000
        }
      }
    }
  }

  rewrite(grid, region, (row, column) => {
    round_quotient(i128(grid.rows[row][column]) * factor.units, factor_units)
  })
}

// Replaces each cell with a weighted mean of itself and the eight around it, as they were before.
pub fn smooth(grid: Grid, region: Region) -> Grid {
  claim if succeeds { differs_only_in(region, grid, result) }

  rewrite(grid, region, (row, column) => smoothed_cell(grid, row, column))
}

fn smoothed_cell(grid: Grid, row: Size, column: Size) -> i128 {
  var sum: i128 = 0, total_weight: i128 = 0
  for (near_row, row_weight) in smoothing_weights(grid.loads, row) {
    for (near_column, column_weight) in smoothing_weights(grid.speeds, column) {
      weight = i128(row_weight) * column_weight
      sum += weight * grid.rows[near_row][near_column]
      total_weight += weight
    }
  }

  round_quotient(sum, total_weight)
}

// Returns indexes on the axis, with their weights. They move a value halfway to the straight line
// between its neighbors, which is 1:2:1 on an even axis, and leaves a ramp alone on any axis. An
// end has no such line, so it isn't smoothed along this axis.
fn smoothing_weights(axis: Axis, index: Size) -> List<(Int, Int)> {
  if index == 0 or index == axis.points.size - 1 { return [(index, 1)] }
  gap_before = axis.points[index] - axis.points[index - 1]
  gap_after = axis.points[index + 1] - axis.points[index]
  [(index - 1, gap_after), (index, gap_before + gap_after), (index + 1, gap_before)]
}
