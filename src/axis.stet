// An axis: the speeds or the loads at which tables store their values.
import server/store
import ./numbers { Point }
import ./rejection { Rejection }

pub const max_points = 64

pub type Quantity = speed | load

pub type Axis { pub readonly quantity: Quantity, pub readonly points: List<Point> }
  claim 2 <= @points.size <= max_points
  // An axis always increases strictly.
  // allow(slow-guard): the claim above keeps the points few.
  claim every j in 0..@points.size {
    every i in 0..j { @points[i] < @points[j] }
  }

pub Axis is store.Row

pub fn Axis.new(quantity: Quantity, points: [Point]) -> Axis {
  claim succeeds
    == (2 <= points.size <= max_points and every i in 1..points.size { points[i - 1] < points[i] })
  claim if succeeds { result.quantity == quantity and result.points == points }

  if not (2 <= points.size <= max_points) { fail Rejection.size }
  for next in 1..points.size {
    invariant every j in 0..next {
      every i in 0..j { points[i] < points[j] }
    }

    if points[next - 1] >= points[next] { fail Rejection.order }
  }

  Axis { quantity, points: copy points }
}

test "an axis has 2 to 64 points, which increase strictly" {
  expect Axis(:speed, [0, 65_535]).points == [0, 65_535]
  expect Axis(:speed, [800]) fails :size
  expect Axis(:speed, List.filled_by(65, i => Point(i))) fails :size
  expect Axis(:load, [10, 20, 20]) fails :order
  expect Axis(:load, [10, 30, 20]) fails :order
}
