// The checks that a change has to pass before it's committed. A session's draft may break them.
import ./calibration { Calibration }
import ./grid { Grid }
import ./limit
import ./numbers { Name, Pair, Point }
import ./rejection { Violation }
import ./table { Range, Slope, Table }

// ## What a sound calibration is

pub spec fn is_sound(calibration: Calibration) -> Bool {
  (every _, table in calibration.tables { keeps_own_rules(table) })
    and every pair, rule in calibration.limits {
      (lower, upper) = (calibration.tables[pair.lower], calibration.tables[pair.upper])
      limit.holds_on_grid_lines(lower.grid, upper.grid, rule.margin)
    }
}

pub spec fn keeps_own_rules(table: Table) -> Bool {
  table.grid.is_within(table.range.low, table.range.high)
    and (table.speed_slope is not some(slope) or keeps_speed_slope(table.grid, slope))
    and (table.load_slope is not some(slope) or keeps_load_slope(table.grid, slope))
}

pub spec fn keeps_speed_slope(grid: Grid, slope: Slope) -> Bool {
  every cells in grid.rows {
    every column in 1..cells.size {
      gap = grid.speeds.points[column] - grid.speeds.points[column - 1]
      -slope.rise * gap <= (cells[column] - cells[column - 1]) * slope.run <= slope.rise * gap
    }
  }
}

pub spec fn keeps_load_slope(grid: Grid, slope: Slope) -> Bool {
  every row in 1..grid.rows.size {
    every column, cell in grid.rows[row] {
      gap = grid.loads.points[row] - grid.loads.points[row - 1]
      -slope.rise * gap <= (cell - grid.rows[row - 1][column]) * slope.run <= slope.rise * gap
    }
  }
}

// Whatever the engine's speed and load, the controller never reads a value that's outside a table's
// range,
pub proof fn lookups_keep_ranges(calibration: Calibration, name: Name, speed: Point, load: Point) {
  require is_sound(calibration), calibration.tables.has(name)

  spec table = calibration.tables[name]
  claim table.range.low <= table.grid.lookup(speed, load) <= table.range.high

  grid.lookup_is_bounded(table.grid, speed, load, table.range.low, table.range.high)
}

// or one that passes the limit which another table places on it.
pub proof fn lookups_keep_limits(calibration: Calibration, pair: Pair, speed: Point, load: Point) {
  require is_sound(calibration), calibration.limits.has(pair)

  spec lower = calibration.tables[pair.lower].grid
  spec upper = calibration.tables[pair.upper].grid
  spec margin = calibration.limits[pair].margin
  claim lower.lookup(speed, load) + margin <= upper.lookup(speed, load)

  limit.holds_everywhere(lower, upper, margin, speed, load)
}

// ## Finding what's broken

// Returns a violation for each rule that `after` breaks. It skips what is as it was in `before`,
// which has passed these checks already.
pub fn find_violations(before: Calibration, after: Calibration) -> List<Violation> {
  claim if is_sound(before) { result.is_empty() == is_sound(after) }

  var found = List<Violation>()
  for name, table in after.tables {
    if before.tables.get(name) != table { found.append(check_table(name, table)) }
  }

  for pair, rule in after.limits {
    (lower, upper) = (after.tables[pair.lower], after.tables[pair.upper])
    is_unchanged = before.limits.get(pair) == rule
      and before.tables.get(pair.lower) == lower
      and before.tables.get(pair.upper) == upper
    if not is_unchanged and limit.find_excess(lower.grid, upper.grid, rule.margin) is some(excess) {
      found.push(:limit(pair, excess.at, excess.amount))
    }
  }

  found
}

fn check_table(name: Name, table: Table) -> List<Violation> {
  claim result.is_empty() == keeps_own_rules(table)

  var found = List<Violation>()
  if check_range(name, table.grid, table.range) is some(violation) { found.push(violation) }
  if table.speed_slope is some(slope)
      and check_speed_slope(name, table.grid, slope) is some(violation) {
    found.push(violation)
  }

  if table.load_slope is some(slope)
      and check_load_slope(name, table.grid, slope) is some(violation) {
    found.push(violation)
  }

  found
}

// Each of these returns the first place that breaks its rule, from low load and speed to high.

fn check_range(name: Name, grid: Grid, range: Range) -> Violation? {
  claim (result is none) == grid.is_within(range.low, range.high)

  for row, cells in grid.rows {
    for column, cell in cells {
      if cell < range.low or cell > range.high {
        return :range(name, grid.operating_point(row, column), cell)
      }
    }
  }

  none
}

fn check_speed_slope(name: Name, grid: Grid, slope: Slope) -> Violation? {
  claim (result is none) == keeps_speed_slope(grid, slope)

  for row, cells in grid.rows {
    for column in 1..cells.size {
      step = Int(cells[column]) - cells[column - 1]
      if not slope.allows(step, grid.speeds.points[column] - grid.speeds.points[column - 1]) {
        return :slope(name, :speed, grid.operating_point(row, column), step)
      }
    }
  }

  none
}

fn check_load_slope(name: Name, grid: Grid, slope: Slope) -> Violation? {
  claim (result is none) == keeps_load_slope(grid, slope)

  for row in 1..grid.rows.size {
    for column, cell in grid.rows[row] {
      step = Int(cell) - grid.rows[row - 1][column]
      if not slope.allows(step, grid.loads.points[row] - grid.loads.points[row - 1]) {
        return :slope(name, :load, grid.operating_point(row, column), step)
      }
    }
  }

  none
}
