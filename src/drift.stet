// Finds each table's worst change between two versions, which may have it on different axes.
import ./axis { GridLine, grid_lines }
import ./calibration { Calibration }
import ./grid { Grid }
import ./numbers { Name, OperatingPoint }
import ./replay { changed_tables }

pub data Change { at: OperatingPoint, amount: Int }

pub data Drift { table: Name, worst: Change }

pub fn Drift.words(self) -> Text {
  "{@table} {@worst.at.speed} {@worst.at.load} {@worst.amount}"
}

// Compares the tables that a replay would, and leaves out those with no change.
pub fn drift(before: Calibration, after: Calibration, names: [Name]) -> List<Drift> {
  var found = List<Drift>()
  for table in changed_tables(before, after, names) {
    if worst_change(before.table(table).grid, after.table(table).grid) is some(worst) {
      found.push(Drift { table, worst })
    }
  }

  found
}

// As with a limit, the difference is largest where two grid lines cross. Those are visited in the
// order that breaks ties, so a later change has to be strictly larger.
fn worst_change(before: Grid, after: Grid) -> Change? {
  columns = grid_lines(before.speeds, after.speeds)
  rows = grid_lines(before.loads, after.loads)
  var worst: Change? = none
  for row in rows {
    for column in columns {
      amount = change_at(before, after, column, row)
      if amount.abs() > (worst?.amount else 0).abs() {
        worst = Change { at: OperatingPoint { speed: column.point, load: row.point }, amount }
      }
    }
  }

  worst
}

// Returns the new interpolation minus the old, rounded away from zero.
fn change_at(before: Grid, after: Grid, column: GridLine, row: GridLine) -> Int {
  proved require column.is_on(before.speeds, after.speeds), row.is_on(before.loads, after.loads)

  old_area = i128(column.on_first.width * row.on_first.width)
  new_area = i128(column.on_second.width * row.on_second.width)
  difference = after.numerator(column.on_second, row.on_second) * old_area
    - before.numerator(column.on_first, row.on_first) * new_area
  if difference == 0 { return 0 }
  size = Int.of((difference.abs() - 1) / (old_area * new_area) + 1)
    else panic("two cells are less than 2^32 apart")
  if difference < 0 { -size } else { size }
}
