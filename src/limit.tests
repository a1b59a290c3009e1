import ./numbers { Cell }

fn curve(speeds: [Point], cells: [Cell]) -> Grid {
  Grid(Axis(:speed, speeds), Axis(:load, [0, 100]), cells + cells)
}

fn excess(speed: Point, amount: Int) -> Excess {
  Excess { at: OperatingPoint { speed, load: 0 }, amount }
}

test "a table may come right up to its margin" {
  (lower, upper) = (curve([0, 100], [0, 90]), curve([0, 100], [50, 100]))
  expect find_excess(lower, upper, 10) is none
  expect find_excess(lower, upper, 11) == excess(100, 1)
  expect find_excess(upper, lower, -50) is none
}

test "a dip in the upper table is found between the lower one's points, and beyond them" {
  lower = curve([10, 100], [50, 50])
  expect find_excess(lower, curve([0, 40, 100], [60, 47, 60]), 0) == excess(40, 3)
  expect find_excess(lower, curve([0, 100, 200], [60, 60, 45]), 0) == excess(200, 5)
}

test "tables that agree at every grid point once they're rounded may still cross" {
  lower = curve([0, 100], [0, 1])
  skewed = curve([0, 49, 90, 100], [0, 0, 1, 1])
  expect skewed.speeds.points.all(speed => lower.lookup(speed, 0) == skewed.lookup(speed, 0))
  expect lower.lookup(60, 0) > skewed.lookup(60, 0)
  expect find_excess(lower, skewed, 0) == excess(49, 1)
}

test "the most extreme tables and margin don't overflow" {
  (speeds, loads) = (Axis(:speed, [0, 65_535]), Axis(:load, [0, 65_535]))
  (low, high) = (Grid(speeds, loads, [Cell.min_value()]), Grid(speeds, loads, [Cell.max_value()]))
  expect find_excess(high, low, Cell.max_value()) == excess(0, (3 << 31) - 2)
  expect find_excess(low, high, Cell.min_value()) is none
}
