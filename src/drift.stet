// Finds each table's worst change between two versions, which may have it on different axes.
part proofs/drift

import ./axis { GridLine, grid_lines }
import ./calibration { Calibration }
import ./comparison { changed_tables, difference_at, is_compared }
import ./grid { Grid }
import ./limit
import ./numbers { Name, OperatingPoint, Point }

pub data Change { at: OperatingPoint, amount: Int }

pub data Drift { table: Name, worst: Change }

pub fn Drift.words(self) -> Text {
  "{@table} {@worst.at.speed} {@worst.at.load} {@worst.amount}"
}

// The new interpolation minus the old, rounded away from zero.
pub spec fn change_of(before: Grid, after: Grid, speed: Point, load: Point) -> Int {
  opaque

  (old_across, old_down) = (before.speeds.locate(speed), before.loads.locate(load))
  (new_across, new_down) = (after.speeds.locate(speed), after.loads.locate(load))
  (old_area, new_area) = (old_across.width * old_down.width, new_across.width * new_down.width)
  difference = after.bilinear(new_across, new_down) * old_area
    - before.bilinear(old_across, old_down) * new_area
  area = old_area * new_area
  if difference > 0 { difference.ceil_div(area) } else { difference.floor_div(area) }
}

// It's the change at a speed and a load of either version, and at no other is there a larger one,
// or one as large that comes first.
pub spec fn is_worst(before: Grid, after: Grid, worst: Change) -> Bool {
  (before.speeds.points + after.speeds.points).has(worst.at.speed)
    and (before.loads.points + after.loads.points).has(worst.at.load)
    and worst.amount == change_of(before, after, worst.at.speed, worst.at.load)
    and worst.amount != 0
    and every load in before.loads.points + after.loads.points {
      every speed in before.speeds.points + after.speeds.points {
        worst.outranks(change_of(before, after, speed, load), speed, load)
      }
    }
}

spec fn Change.outranks(self, amount: Int, speed: Point, load: Point) -> Bool {
  comes_first = @at.load < load or (@at.load == load and @at.speed <= speed)
  @amount.abs() > amount.abs() or (@amount.abs() == amount.abs() and comes_first)
}

pub spec fn lookups_differ_by_at_most(before: Grid, after: Grid, size: Int) -> Bool {
  opaque

  every speed: Point {
    every load: Point {
      -size <= after.lookup(speed, load) - before.lookup(speed, load) <= size
    }
  }
}

// Compares the tables that a replay would, and leaves out those with no change.
pub fn drift(before: Calibration, after: Calibration, names: [Name]) -> List<Drift> {
  claim succeeds == every name in names { before.tables.has(name) and after.tables.has(name) }

  // No lookup changes by more than its table's line says, or at all if there's no line.
  claim if succeeds {
    every line in result {
      is_compared(before, after, names, line.table)
        and is_worst(before.tables[line.table].grid, after.tables[line.table].grid, line.worst)
        and lookups_differ_by_at_most(
          before.tables[line.table].grid,
          after.tables[line.table].grid,
          line.worst.amount.abs(),
        )
    }
  }

  claim if succeeds {
    every name: Name {
      if is_compared(before, after, names, name) {
        (any line in result { line.table == name })
          or lookups_differ_by_at_most(before.tables[name].grid, after.tables[name].grid, 0)
      }
    }
  }

  var found = List<Drift>()
  tables = changed_tables(before, after, names)
  for done, table in tables {
    invariant every name in tables[..done] {
      (any line in found { line.table == name })
        or lookups_differ_by_at_most(before.tables[name].grid, after.tables[name].grid, 0)
    }

    if worst_change(before.table(table).grid, after.table(table).grid) is some(worst) {
      found.push(Drift { table, worst })
    }
  }

  prove every grid: Grid { lookups_differ_by_at_most(grid, grid, 0) }
  found
}

// The places where grid lines cross are visited in the order that breaks ties, so a later change
// has to be strictly larger.
fn worst_change(before: Grid, after: Grid) -> Change? {
  claim if result is some(worst) { is_worst(before, after, worst) }
  claim lookups_differ_by_at_most(before, after, (result?.amount else 0).abs())

  columns = grid_lines(before.speeds, after.speeds)
  rows = grid_lines(before.loads, after.loads)
  var worst: Change? = none
  for rows_done, row in rows {
    for columns_done, column in columns {
      invariant is_found(before, after, worst)
      invariant every earlier in rows[..rows_done] {
        every other in columns { covers(before, after, worst, other.point, earlier.point) }
      }

      // Nothing in the earlier rows outranks the worst so far, and nor does anything in this one.
      invariant every earlier in columns[..columns_done] {
        covers(before, after, worst, earlier.point, row.point)
      }

      invariant if worst is some(found) {
        found.at.load < row.point
          or (found.at.load == row.point
            and every later in columns[columns_done..] { found.at.speed < later.point })
      }

      amount = change_at(before, after, column, row)
      if amount.abs() > (worst?.amount else 0).abs() {
        worst = Change { at: OperatingPoint { speed: column.point, load: row.point }, amount }
      }
    }
  }

  proof grid_lines_bound_lookups(before, after, (worst?.amount else 0).abs())
  worst
}

fn change_at(before: Grid, after: Grid, column: GridLine, row: GridLine) -> Int {
  proved require column.is_on(before.speeds, after.speeds), row.is_on(before.loads, after.loads)

  claim result == change_of(before, after, column.point, row.point)

  difference_at(before, after, column, row).round_away_from_zero()
}
