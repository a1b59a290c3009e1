// A limit that one table places on another: at every operating point, the lower table has to stay
// at least a margin below the upper one. The two may have different axes.
part proofs/limit

import server/store
import ./axis { Axis, Position }
import ./comparison { Fraction, difference_at }
import ./grid { Grid, blend }
import ./numbers { Margin, OperatingPoint, Point, is_rounding }

pub data Limit {
  margin: Margin,
  version: Int = 0,  // See `Calibration.next_version`.
}

pub Limit is store.Row {
  version = 2
  fn upgrade(take margin: Margin) -> Limit { Limit { margin } }
}

// `amount` is how far the lower table and its margin pass the upper one, rounded up.
pub data Excess { at: OperatingPoint, amount: Int }

// This compares the interpolations before they're rounded. Rounded ones could agree at two grid
// points, and still cross in between.
pub spec fn holds_at(lower: Grid, upper: Grid, margin: Int, speed: Point, load: Point) -> Bool {
  opaque

  (lower_across, lower_down) = (lower.speeds.locate(speed), lower.loads.locate(load))
  (upper_across, upper_down) = (upper.speeds.locate(speed), upper.loads.locate(load))
  lower_area = lower_across.width * lower_down.width
  upper_area = upper_across.width * upper_down.width
  (lower.bilinear(lower_across, lower_down) + margin * lower_area) * upper_area
    <= upper.bilinear(upper_across, upper_down) * lower_area
}

pub spec fn holds_on_grid_lines(lower: Grid, upper: Grid, margin: Int) -> Bool {
  every load in lower.loads.points + upper.loads.points {
    every speed in lower.speeds.points + upper.speeds.points {
      holds_at(lower, upper, margin, speed, load)
    }
  }
}

// Returns the first place where the two tables' grid lines cross and the limit is broken.
pub fn find_excess(lower: Grid, upper: Grid, margin: Margin) -> Excess? {
  claim (result is none) == holds_on_grid_lines(lower, upper, margin)

  columns = axis.grid_lines(lower.speeds, upper.speeds)
  rows = axis.grid_lines(lower.loads, upper.loads)
  for rows_done, row in rows {
    invariant every earlier in rows[..rows_done] {
      every column in columns { holds_at(lower, upper, margin, column.point, earlier.point) }
    }

    for columns_done, column in columns {
      invariant every earlier in columns[..columns_done] {
        holds_at(lower, upper, margin, earlier.point, row.point)
      }

      if excess_at(lower, upper, margin, column, row) is some(amount) {
        return Excess { at: OperatingPoint { speed: column.point, load: row.point }, amount }
      }
    }
  }

  none
}

fn excess_at(
  lower: Grid,
  upper: Grid,
  margin: Margin,
  column: axis.GridLine,
  row: axis.GridLine,
) -> Int? {
  proved require column.is_on(lower.speeds, upper.speeds), row.is_on(lower.loads, upper.loads)

  claim (result is none) == holds_at(lower, upper, margin, column.point, row.point)

  room = difference_at(lower, upper, column, row)
  excess = Fraction { ..room, numerator: room.denominator * margin - room.numerator }
  if excess.numerator > 0 { excess.round_away_from_zero() } else { none }
}
