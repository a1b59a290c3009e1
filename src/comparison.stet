// Compares two versions. REPLAY and DRIFT get their tables from here, and DRIFT and the check of a
// limit get the exact difference between two grids.
import ./axis { GridLine }
import ./calibration { Calibration }
import ./grid { Grid }
import ./numbers { Name }

// ## Which tables have changed

// The named tables are compared, or if there are none, all those that are in both versions.
pub spec fn is_compared(
  before: Calibration,
  after: Calibration,
  names: [Name],
  name: Name,
) -> Bool {
  before.tables.has(name) and after.tables.has(name) and (names.is_empty() or names.has(name))
}

// Returns the compared tables whose grids differ, in order of name.
pub fn changed_tables(before: Calibration, after: Calibration, names: [Name]) -> List<Name> {
  claim succeeds == every name in names { before.tables.has(name) and after.tables.has(name) }
  claim if succeeds {
    every name: Name {
      result.has(name)
        == (is_compared(before, after, names, name)
          and before.tables[name].grid != after.tables[name].grid)
    }
  }

  candidates = if names.is_empty() {
    after.tables.keys().filter(name => before.tables.has(name))
  } else {
    Set.of(names).keys()
  }

  prove every name: Name {
    candidates.has(name)
      == if names.is_empty() {
        before.tables.has(name) and after.tables.has(name)
      } else {
        names.has(name)
      }
  }

  changed = candidates.filter(name => before.table(name).grid != after.table(name).grid)
  prove every name: Name {
    changed.has(name)
      == (is_compared(before, after, names, name)
        and before.tables[name].grid != after.tables[name].grid)
  }

  changed.sorted()
}

// ## How far two grids differ

// A number of counts, before it's rounded.
pub data Fraction { numerator: i128, denominator: i128 }
  where -(1 << 100) <= numerator <= 1 << 100 and 1 <= denominator <= 1 << 64

// Returns the second grid's interpolation minus the first's, where two of their grid lines cross.
// The lines cut the plane into rectangles. In each one the difference is bilinear, so it's highest
// and lowest at corners, and a search needs to look nowhere else.
pub inline fn difference_at(
  first: Grid,
  second: Grid,
  column: GridLine,
  row: GridLine,
) -> Fraction {
  proved require column.is_on(first.speeds, second.speeds), row.is_on(first.loads, second.loads)

  first_area = i128(column.on_first.width * row.on_first.width)
  second_area = i128(column.on_second.width * row.on_second.width)
  Fraction {
    numerator: second.numerator(column.on_second, row.on_second) * first_area
      - first.numerator(column.on_first, row.on_first) * second_area,
    denominator: first_area * second_area,
  }
}

// Rounding this way means that even the least difference shows, and that none is understated.
pub fn Fraction.round_away_from_zero(self) -> Int {
  claim result == away_from_zero(@numerator, @denominator)

  if @numerator == 0 { return 0 }  // This is common, and saves a slow division.

  // `/` rounds down, so adding just under one denominator makes it round up. `div_round` would do
  // that too, but it slows DRIFT by nearly a half.
  size = Int.of((@numerator.abs() + @denominator - 1) / @denominator)
    else panic("two cells and a margin add up to less than 2^33")
  if @numerator < 0 { -size } else { size }
}

spec fn away_from_zero(numerator: Int, denominator: Int) -> Int {
  require denominator >= 1

  if numerator > 0 { numerator.ceil_div(denominator) } else { numerator.floor_div(denominator) }
}
