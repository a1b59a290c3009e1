// A table's cells on their two axes, and the controller's lookup. All arithmetic is in integers,
// and each result is rounded once.
part proofs/grid

import server/store
import ./axis { Axis, Position }
import ./numbers { Cell, OperatingPoint, Point, fits_cell, is_rounding, round_quotient }
import ./rejection { Rejection }

// There's a row for each load, which has a cell for each speed.
pub type Grid {
  pub readonly speeds: Axis,
  pub readonly loads: Axis,
  pub readonly rows: List<List<Cell>>,
}
  // Every table matches its axes in size.
  claim @rows.size == @loads.points.size
  claim every row in @rows { row.size == @speeds.points.size }

pub Grid is store.Row

// `values` has either one value for all the cells, or one for each cell, a row at a time.
pub fn Grid.new(speeds: Axis, loads: Axis, values: [Cell]) -> Grid {
  claim succeeds
    == (speeds.quantity is :speed
      and loads.quantity is :load
      and (values.size == 1 or values.size == loads.points.size * speeds.points.size))
  claim if succeeds {
    result.speeds == speeds and result.loads == loads and result.holds(values)
  }

  if speeds.quantity is not :speed or loads.quantity is not :load { fail Rejection.quantity }
  (height, width) = (loads.points.size, speeds.points.size)
  if values.size != 1 and values.size != height * width { fail Rejection.size }
  Grid.filled_by(speeds, loads, (row, column) => {
    if values is [only] { only } else { values[row * width + column] }
  })
}

pub spec fn Grid.holds(self, values: [Cell]) -> Bool {
  every row, cells in @rows {
    every column, cell in cells {
      values.get(if values.size == 1 { 0 } else { row * cells.size + column }) == cell
    }
  }
}

// Gives each cell the value for its row and column, unless one of them overflows.
pub inline fn Grid.filled_by(speeds: Axis, loads: Axis, value: fn(Size, Size) -> i128) -> Grid {
  claim succeeds == every row in 0..loads.points.size {
    every column in 0..speeds.points.size { fits_cell(value(row, column)) }
  }

  claim if succeeds { result.speeds == speeds and result.loads == loads }
  claim if succeeds {
    every row, cells in result.rows {
      every column, cell in cells { cell == value(row, column) }
    }
  }

  var rows = List<List<Cell>>()
  for row in 0..loads.points.size {
    var cells = List<Cell>()
    for column in 0..speeds.points.size {
      cells.push(Cell.of(value(row, column)) else fail Rejection.overflow)
    }

    rows.push(cells)
  }

  Grid { speeds, loads, rows }
}

// Returns the same cells on other versions of their axes.
pub fn Grid.with_axes(self, take speeds: Axis, take loads: Axis) -> Grid {
  require speeds.points == @speeds.points, loads.points == @loads.points

  Grid { ..self, speeds, loads }
}

pub fn Grid.operating_point(self, row: Size, column: Size) -> OperatingPoint {
  require row < @loads.points.size, column < @speeds.points.size

  OperatingPoint { speed: @speeds.points[column], load: @loads.points[row] }
}

// ## Lookups

// The value between two others at this position, multiplied by the segment's width.
pub spec fn blend(first: Int, second: Int, at: Position) -> Int {
  first * (at.width - at.past) + second * at.past
}

pub spec fn Grid.has_segments(self, across: Position, down: Position) -> Bool {
  across.index + 1 < @speeds.points.size and down.index + 1 < @loads.points.size
}

// The bilinear interpolation, multiplied by both segments' widths.
pub spec fn Grid.bilinear(self, across: Position, down: Position) -> Int {
  require @has_segments(across, down)

  (column, row) = (across.index, down.index)
  blend(
    blend(@rows[row][column], @rows[row][column + 1], across),
    blend(@rows[row + 1][column], @rows[row + 1][column + 1], across),
    down,
  )
}

// Returns a lookup's exact value as a fraction, whose denominator is the product of the widths.
pub fn Grid.numerator(self, across: Position, down: Position) -> i128 {
  proved require @has_segments(across, down)

  claim never panics
  claim result == @bilinear(across, down), -(1 << 66) <= result <= 1 << 66

  (column, row) = (across.index, down.index)
  (left, right) = (across.width - across.past, across.past)
  near = @rows[row][column] * left + @rows[row][column + 1] * right
  far = @rows[row + 1][column] * left + @rows[row + 1][column + 1] * right
  i128(near) * (down.width - down.past) + i128(far) * down.past
}

// Returns the value that the controller would use at this operating point.
pub fn Grid.lookup(self, speed: Point, load: Point) -> Cell {
  claim never panics

  // It's the nearest integer to the bilinear interpolation.
  claim is_rounding(
    result,
    @bilinear(@speeds.locate(speed), @loads.locate(load)),
    @speeds.locate(speed).width * @loads.locate(load).width,
  )

  (across, down) = (@speeds.locate(speed), @loads.locate(load))
  value = round_quotient(@numerator(across, down), across.width * down.width)
  proof rounding_is_bounded(self, across, down, value, Cell.min_value(), Cell.max_value())
  Cell(value)
}

pub spec fn Grid.is_within(self, low: Int, high: Int) -> Bool {
  every cells in @rows {
    every cell in cells { low <= cell <= high }
  }
}

// ## Resampling

// Each cell of `after` is what `before` gave at that cell's operating point.
pub spec fn is_resampling(before: Grid, after: Grid) -> Bool {
  every row, load in after.loads.points {
    every column, speed in after.speeds.points {
      after.rows[row][column] == before.lookup(speed, load)
    }
  }
}

pub fn Grid.resampled(self, take speeds: Axis, take loads: Axis) -> Grid {
  claim result.speeds == speeds and result.loads == loads and is_resampling(self, result)

  rows = loads.points.map(load => speeds.points.map(speed => @lookup(speed, load)))
  Grid { speeds, loads, rows }
}
