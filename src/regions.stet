// Edits to a region of a grid. Each returns a new grid, so one that's refused changes nothing.
part proofs/regions

import ./axis { Axis }
import ./grid { Grid }
import ./numbers { Cell, Point, fits_cell, is_rounding, round_quotient }
import ./rejection { Rejection }

// Both ends are included, and they needn't be points of an axis.
pub data Span { low: Point, high: Point }
pub data Region { speeds: Span, loads: Span }

pub type Factor = Decimal(6)
const factor_units = 1_000_000

fn Span.has(self, point: Point) -> Bool { @low <= point <= @high }

fn Region.has_cell(self, grid: Grid, row: Size, column: Size) -> Bool {
  require row < grid.loads.points.size, column < grid.speeds.points.size

  @loads.has(grid.loads.points[row]) and @speeds.has(grid.speeds.points[column])
}

pub fn Region.cell_count(self, grid: Grid) -> Int {
  claim result == @area(grid)

  count_points(grid.loads, @loads) * count_points(grid.speeds, @speeds)
}

fn count_points(axis: Axis, span: Span) -> Int { axis.points.count(point => span.has(point)) }

// ## What a region is
// The claims use these, and none of the helpers above.

pub spec fn Region.covers(self, grid: Grid, row: Int, column: Int) -> Bool {
  grid.loads.points.get(row) is some(load)
    and grid.speeds.points.get(column) is some(speed)
    and @loads.low <= load <= @loads.high
    and @speeds.low <= speed <= @speeds.high
}

// How many of the first `count` points of the axis are in the span.
spec fn Span.among_first(self, axis: Axis, count: Int) -> Int {
  require 0 <= count <= axis.points.size

  axis.points[..count].count(point => @low <= point <= @high)
}

spec fn Region.width(self, grid: Grid) -> Int {
  grid.speeds.points.count(speed => @speeds.low <= speed <= @speeds.high)
}

pub spec fn Region.area(self, grid: Grid) -> Int {
  grid.loads.points.count(load => @loads.low <= load <= @loads.high) * @width(grid)
}

// `after` has the axes of `before`, and its cells too outside the region.
pub spec fn differs_only_in(region: Region, before: Grid, after: Grid) -> Bool {
  after.speeds == before.speeds
    and after.loads == before.loads
    and every row, cells in before.rows {
      every column, cell in cells {
        region.covers(before, row, column) or after.rows[row][column] == cell
      }
    }
}

// Gives each cell of the region the value for its row and column. Every edit goes through here, so
// none can store a value that overflows.
inline fn rewrite(grid: Grid, region: Region, value: fn(Size, Size) -> i128) -> Grid {
  if region.cell_count(grid) == 0 { fail Rejection.empty }
  Grid.filled_by(grid.speeds, grid.loads, (row, column) => {
    if region.has_cell(grid, row, column) { value(row, column) } else { grid.rows[row][column] }
  })
}

// ## Setting

// How many of the region's cells come before this one of them, going a row at a time.
spec fn Region.cells_before(self, grid: Grid, row: Int, column: Int) -> Int {
  opaque

  require 0 <= row < grid.loads.points.size, 0 <= column < grid.speeds.points.size

  @loads.among_first(grid.loads, row) * @width(grid) + @speeds.among_first(grid.speeds, column)
}

pub spec fn is_set(before: Grid, after: Grid, region: Region, values: [Cell]) -> Bool {
  differs_only_in(region, before, after) and every row, cells in after.rows {
    every column, cell in cells {
      if region.covers(before, row, column) {
        values.get(if values.size == 1 { 0 } else { region.cells_before(before, row, column) })
          == cell
      }
    }
  }
}

// `values` has either one value for the whole region, or one for each cell, a row at a time.
pub fn set(grid: Grid, region: Region, values: [Cell]) -> Grid {
  claim succeeds
    == (region.area(grid) > 0 and (values.size == 1 or values.size == region.area(grid)))
  claim if succeeds { is_set(grid, result, region, values) }

  if values is [only] { return rewrite(grid, region, (_, _) => only) }
  if values.size != region.cell_count(grid) { fail Rejection.size }
  top = grid.loads.points.count(load => load < region.loads.low)
  left = grid.speeds.points.count(speed => speed < region.speeds.low)
  width = count_points(grid.speeds, region.speeds)
  proof span_is_a_run(grid.loads, region.loads)
  proof span_is_a_run(grid.speeds, region.speeds)

  // A cell's offset from the region's corner gives its place among the values.
  prove every row in 0..grid.loads.points.size {
    every column in 0..grid.speeds.points.size {
      if region.covers(grid, row, column) {
        region.cells_before(grid, row, column) == (row - top) * width + column - left
      }
    }
  }

  rewrite(grid, region, (row, column) => values[(row - top) * width + column - left])
}

// ## Scaling

// Each scaled cell is within half a count of the exact product, so none was wrapped or clamped.
pub spec fn is_scaled(before: Grid, after: Grid, region: Region, factor: Factor) -> Bool {
  differs_only_in(region, before, after) and every row, cells in before.rows {
    every column, cell in cells {
      if region.covers(before, row, column) {
        -500_000 < after.rows[row][column] * 1_000_000 - cell * factor.units <= 500_000
      }
    }
  }
}

// Each exact product rounds to a signed 32-bit integer.
pub spec fn products_fit(grid: Grid, region: Region, factor: Factor) -> Bool {
  every row, cells in grid.rows {
    every column, cell in cells {
      if region.covers(grid, row, column) {
        -2_147_483_648_500_000 <= cell * factor.units < 2_147_483_647_500_000
      }
    }
  }
}

pub fn scale(grid: Grid, region: Region, factor: Factor) -> Grid {
  claim succeeds == (region.area(grid) > 0 and products_fit(grid, region, factor))
  claim if succeeds { is_scaled(grid, result, region, factor) }

  rewrite(grid, region, (row, column) => {
    round_quotient(i128(grid.rows[row][column]) * factor.units, factor_units)
  })
}

// ## Smoothing

// Moving a value halfway to the straight line between its neighbors on an axis gives a fraction,
// and these are its two parts. At an end of the axis, the value stays as it is.
spec fn halfway_numerator(axis: Axis, index: Int, previous: Int, value: Int, next: Int) -> Int {
  if not (0 < index < axis.points.size - 1) { return value }
  (start, at, end) = (axis.points[index - 1], axis.points[index], axis.points[index + 1])
  value * (end - start) + previous * (end - at) + next * (at - start)
}

spec fn halfway_denominator(axis: Axis, index: Int) -> Int {
  if not (0 < index < axis.points.size - 1) { return 1 }
  2 * (axis.points[index + 1] - axis.points[index - 1])
}

// The zeros beyond the edges are never counted.
spec fn cell_at(grid: Grid, row: Int, column: Int) -> Int {
  if 0 <= row < grid.rows.size and 0 <= column < grid.speeds.points.size {
    grid.rows[row][column]
  } else {
    0
  }
}

spec fn halfway_along_speeds(grid: Grid, row: Int, column: Int) -> Int {
  (previous, next) = (cell_at(grid, row, column - 1), cell_at(grid, row, column + 1))
  halfway_numerator(grid.speeds, column, previous, cell_at(grid, row, column), next)
}

spec fn halfway_along_both(grid: Grid, row: Int, column: Int) -> Int {
  halfway_numerator(
    grid.loads,
    row,
    halfway_along_speeds(grid, row - 1, column),
    halfway_along_speeds(grid, row, column),
    halfway_along_speeds(grid, row + 1, column),
  )
}

// The cell is moved halfway along the speeds and then along the loads, and is rounded once.
spec fn smooths_to(grid: Grid, row: Int, column: Int, value: Int) -> Bool {
  denominator = halfway_denominator(grid.loads, row) * halfway_denominator(grid.speeds, column)
  is_rounding(value, halfway_along_both(grid, row, column), denominator)
}

pub spec fn is_smoothed(before: Grid, after: Grid, region: Region) -> Bool {
  differs_only_in(region, before, after) and every row, cells in after.rows {
    every column, cell in cells {
      if region.covers(before, row, column) { smooths_to(before, row, column, cell) }
    }
  }
}

// Replaces each cell with a weighted mean of itself and the eight around it, as they were before.
pub fn smooth(grid: Grid, region: Region) -> Grid {
  claim succeeds == (region.area(grid) > 0)
  claim if succeeds { is_smoothed(grid, result, region) }

  rewrite(grid, region, (row, column) => smoothed_cell(grid, row, column))
}

fn smoothed_cell(grid: Grid, row: Size, column: Size) -> i128 {
  require row < grid.loads.points.size, column < grid.speeds.points.size

  claim never panics
  claim smooths_to(grid, row, column, result), fits_cell(result)

  var sum: i128 = 0, total_weight: i128 = 0
  for (near_row, row_weight) in smoothing_weights(grid.loads, row) {
    for (near_column, column_weight) in smoothing_weights(grid.speeds, column) {
      weight = i128(row_weight) * column_weight
      sum += weight * grid.rows[near_row][near_column]
      total_weight += weight
    }
  }

  prove sum == halfway_along_both(grid, row, column)
  prove total_weight
    == halfway_denominator(grid.loads, row) * halfway_denominator(grid.speeds, column)
  prove 1 <= total_weight <= 1 << 40
  prove -(1 << 80) <= sum <= 1 << 80
  value = round_quotient(sum, total_weight)
  proof smoothing_is_bounded(grid, row, column, value, Cell.min_value(), Cell.max_value())
  value
}

type Weight = Int where 0 <= it <= 65_535

// Returns indexes on the axis, with their weights. They move a value halfway to the straight line
// between its neighbors, which is 1:2:1 on an even axis, and leaves a ramp alone on any axis. An
// end has no such line, so it isn't smoothed along this axis.
fn smoothing_weights(axis: Axis, index: Size) -> [(Size, Weight); 3] {
  if index == 0 or index == axis.points.size - 1 { return [(index, 0), (index, 1), (index, 0)] }
  gap_before = axis.points[index] - axis.points[index - 1]
  gap_after = axis.points[index + 1] - axis.points[index]
  [(index - 1, gap_after), (index, gap_before + gap_after), (index + 1, gap_before)]
}
