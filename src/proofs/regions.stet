// Lemmas for the claims on edits to a region.
part of regions

// An axis is sorted, so a span's points come straight after those that are below it.
proof fn span_is_a_run(axis: Axis, span: Span) {
  claim every index, point in axis.points {
    if span.low <= point <= span.high {
      span.among_first(axis, index) == index - axis.points.count(other => other < span.low)
    }
  } by {
    if span.low <= point <= span.high { place_in_span(axis, span, index) }
  }
}

proof fn place_in_span(axis: Axis, span: Span, index: Size) {
  require index < axis.points.size, span.low <= axis.points[index] <= span.high

  claim span.among_first(axis, index) == index - axis.points.count(other => other < span.low)

  prove axis.points[index..].count(other => other < span.low) == 0
}

// Smoothing never takes a cell above the table's highest value or below its lowest, so it can't
// overflow or break a range.
pub proof fn smoothing_is_bounded(
  grid: Grid,
  row: Size,
  column: Size,
  value: Int,
  low: Int,
  high: Int,
) {
  require row < grid.loads.points.size, column < grid.speeds.points.size
  require grid.is_within(low, high), smooths_to(grid, row, column, value)

  claim low <= value <= high

  // Each of the three rows is bounded, and so is their weighted mean.
  scale = halfway_denominator(grid.speeds, column)
  if row > 0 { row_is_bounded(grid, row - 1, column, low, high) }
  row_is_bounded(grid, row, column, low, high)
  if row + 1 < grid.rows.size { row_is_bounded(grid, row + 1, column, low, high) }
  halfway_is_bounded(
    grid.loads,
    row,
    halfway_along_speeds(grid, row - 1, column),
    halfway_along_speeds(grid, row, column),
    halfway_along_speeds(grid, row + 1, column),
    low * scale,
    high * scale,
  )
}

proof fn row_is_bounded(grid: Grid, row: Size, column: Size, low: Int, high: Int) {
  require row < grid.loads.points.size, column < grid.speeds.points.size, grid.is_within(low, high)

  spec scale = halfway_denominator(grid.speeds, column)
  claim low * scale <= halfway_along_speeds(grid, row, column) <= high * scale
}

proof fn halfway_is_bounded(
  axis: Axis,
  index: Int,
  previous: Int,
  value: Int,
  next: Int,
  low: Int,
  high: Int,
) {
  require low <= value <= high
  require if 0 < index < axis.points.size - 1 { low <= previous <= high and low <= next <= high }

  spec scale = halfway_denominator(axis, index)
  claim scale >= 1
  claim low * scale <= halfway_numerator(axis, index, previous, value, next) <= high * scale
}
