import ./axis { Axis }
import ./numbers { Cell, Point }

fn surface(speeds: [Point], loads: [Point], cells: [Cell]) -> Grid {
  Grid(Axis(:speed, speeds), Axis(:load, loads), cells)
}

fn change(speed: Point, load: Point, amount: Int) -> Change {
  Change { at: OperatingPoint { speed, load }, amount }
}

test "a tie goes to the lowest load and then the lowest speed, whatever the signs" {
  before = surface([5, 9], [5, 9], [0])
  expect worst_change(before, surface([5, 9], [5, 9], [0, -7, 7, 7])) == change(9, 5, -7)
  expect worst_change(before, surface([2, 9], [7, 9], [7])) == change(2, 5, 7)
}

test "changes are rounded before they're compared" {
  before = surface([0, 10], [0, 1], [0, 1, 0, 1])
  after = surface([0, 8, 9, 10], [0, 1], [0, 2, -1, 1, 0, 2, -1, 1])  // by 1.2 and then by -1.9
  expect worst_change(before, after) == change(8, 0, 2)
  expect worst_change(after, before) == change(8, 0, -2)
}

test "the worst change can be at a speed of one version and a load of the other" {
  ridge = surface([0, 4, 9], [0, 9], [0, 50, 0, 0, 50, 0])
  valley = surface([0, 9], [0, 6, 9], [0, 0, -30, -30, 0, 0])
  expect worst_change(ridge, valley) == change(4, 6, -80)
}

test "the most extreme tables don't overflow, and the least change isn't lost" {
  ends: List<Point> = [0, 65_535]
  (low, high) = (surface(ends, ends, [Cell.min_value()]), surface(ends, ends, [Cell.max_value()]))
  expect worst_change(low, high) == change(0, 0, 4_294_967_295)
  expect worst_change(high, low) == change(0, 0, -4_294_967_295)

  corner = surface(ends, ends, [0, 0, 0, 1])
  expect worst_change(corner, surface([1, 65_535], [1, 65_535], [0, 0, 0, 1])) == change(1, 1, -1)
}
