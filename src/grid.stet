// A table's cells on their two axes, and the controller's lookup. All arithmetic is in integers,
// and each result is rounded once.
import server/store
import ./axis { Axis, Position }
import ./numbers { Cell, Point, round_quotient }
import ./rejection { Rejection }

// There's a row for each load, which has a cell for each speed.
pub type Grid {
  pub readonly speeds: Axis,
  pub readonly loads: Axis,
  pub readonly rows: List<List<Cell>>,
}
  // Every table matches its axes in size.
  claim @rows.size == @loads.points.size
  claim every row in @rows { row.size == @speeds.points.size }

pub Grid is store.Row

// `values` has either one value for all the cells, or one for each cell, a row at a time.
pub fn Grid.new(speeds: Axis, loads: Axis, values: [Cell]) -> Grid {
  claim if succeeds { result.speeds == speeds and result.loads == loads }

  if speeds.quantity is not :speed or loads.quantity is not :load { fail Rejection.quantity }
  (height, width) = (loads.points.size, speeds.points.size)
  if values.size != 1 and values.size != height * width { fail Rejection.size }
  Grid.filled_by(speeds, loads, (row, column) => {
    if values is [only] { only } else { values[row * width + column] }
  })
}

// Gives each cell the value for its row and column, unless one of them overflows.
pub inline fn Grid.filled_by(speeds: Axis, loads: Axis, value: fn(Size, Size) -> i128) -> Grid {
  claim if succeeds { result.speeds == speeds and result.loads == loads }
  claim if succeeds {
    every row, cells in result.rows {
      every column, cell in cells { cell == value(row, column) }
    }
  }

  var rows = List<List<Cell>>()
  for row in 0..loads.points.size {
    var cells = List<Cell>()
    for column in 0..speeds.points.size {
      cells.push(Cell.of(value(row, column)) else fail Rejection.overflow)
    }

    rows.push(cells)
  }

  Grid { speeds, loads, rows }
}

// ## Lookups

// Returns the value between two others at this position, multiplied by the segment's width.
fn blend(first: Int, second: Int, at: Position) -> Int {
  first * (at.width - at.past) + second * at.past
}

// Returns the bilinear interpolation before it's rounded, multiplied by both segments' widths. It
// fits in an Int, since a cell has 32 bits and each width has 16.
pub fn Grid.weighted_sum(self, across: Position, down: Position) -> Int {
  require across.index + 1 < @speeds.points.size, down.index + 1 < @loads.points.size

  (column, row) = (across.index, down.index)
  blend(
    blend(@rows[row][column], @rows[row][column + 1], across),
    blend(@rows[row + 1][column], @rows[row + 1][column + 1], across),
    down,
  )
}

// Returns the value that the controller would use at this operating point.
pub fn Grid.lookup(self, speed: Point, load: Point) -> Cell {
  // A lookup at a grid point returns exactly the stored integer.
  claim every row, at_load in @loads.points {
    every column, at_speed in @speeds.points {
      if at_speed == speed and at_load == load { result == @rows[row][column] }
    }
  }

  (across, down) = (@speeds.locate(speed), @loads.locate(load))
  Cell(round_quotient(@weighted_sum(across, down), across.width * down.width))
}
