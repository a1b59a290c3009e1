// An axis: the speeds or the loads at which tables store their values.
import server/store
import ./numbers { Point }
import ./rejection { Rejection }

pub const max_points = 64

pub type Quantity = speed | load

pub type Axis {
  pub readonly quantity: Quantity,
  pub readonly points: List<Point>,
  pub readonly version: Int = 0,  // See `Calibration.next_version`.
}
  claim 2 <= @points.size <= max_points
  // An axis always increases strictly.
  // allow(slow-guard): the claim above keeps the points few.
  claim every j in 0..@points.size {
    every i in 0..j { @points[i] < @points[j] }
  }

pub Axis is store.Row

pub fn Axis.new(quantity: Quantity, points: [Point]) -> Axis {
  claim succeeds
    == (2 <= points.size <= max_points and every i in 1..points.size { points[i - 1] < points[i] })
  claim if succeeds { result.quantity == quantity and result.points == points }

  if not (2 <= points.size <= max_points) { fail Rejection.size }
  for next in 1..points.size {
    if points[next - 1] >= points[next] { fail Rejection.order }
  }

  Axis { quantity, points: copy points }
}

pub fn Axis.with_version(self, version: Int) -> Axis { Axis { ..self, version } }

// A change to an axis's points.
pub type Reshape =
  | move(from: Point, to: Point)
  | insert(List<Point>)  // in any order
  | remove(List<Point>)  // in any order
  | respace(List<Point>)

pub spec fn Axis.can_reshape(self, change: Reshape) -> Bool {
  match change {
    // No other point is on the way to `to`, or at it.
    :move(from, to) => @points.has(from) and every point in @points {
      point == from or point < min(from, to) or point > max(from, to)
    }
    :insert(added) => are_distinct(added)
      and (every point in added { not @points.has(point) })
      and @points.size + added.size <= 64
    :remove(removed) => are_distinct(removed)
      and (every point in removed { @points.has(point) })
      and @points.size - removed.size >= 2
    :respace(points) => 2 <= points.size <= 64
      and every i in 1..points.size { points[i - 1] < points[i] }
  }
}

spec fn are_distinct(points: [Point]) -> Bool {
  every j in 0..points.size {
    every i in 0..j { points[i] != points[j] }
  }
}

// An axis increases strictly, so to say which points it has is to say their order too.
pub spec fn is_reshaped(before: Axis, after: Axis, change: Reshape) -> Bool {
  after.quantity == before.quantity and match change {
    :move(from, to) =>
      after.points == before.points.map(point => if point == from { to } else { point })
    :insert(added) => every point: Point {
      after.points.has(point) == (before.points.has(point) or added.has(point))
    }
    :remove(removed) => every point: Point {
      after.points.has(point) == (before.points.has(point) and not removed.has(point))
    }
    :respace(points) => after.points == points
  }
}

pub fn Axis.reshaped(self, change: Reshape) -> Axis {
  claim succeeds == @can_reshape(change)
  claim if succeeds { is_reshaped(self, result, change) }

  match change {
    :move(from, to) => @with_point_moved(from, to)
    :insert(added) => @with_points(added)
    :remove(removed) => @without_points(removed)
    :respace(points) => Axis(@quantity, points)
  }
}

// A point can't reach or pass its neighbors.
fn Axis.with_point_moved(self, from: Point, to: Point) -> Axis {
  claim succeeds == @can_reshape(:move(from, to))
  claim if succeeds { is_reshaped(self, result, :move(from, to)) }

  if not @points.has(from) { fail Rejection.no_point }
  Axis(@quantity, @points.map(point => if point == from { to } else { point }))
}

fn Axis.with_points(self, added: List<Point>) -> Axis {
  claim succeeds == @can_reshape(:insert(added))
  claim if succeeds { is_reshaped(self, result, :insert(added)) }

  var points = copy @points
  for done, point in added {
    invariant every other: Point {
      points.has(other) == (@points.has(other) or added[..done].has(other))
    }

    if points.has(point) { fail Rejection.order }
    if points.size == max_points { fail Rejection.size }
    points.insert(points.partition_point(other => other < point), point)
  }

  Axis(@quantity, points)
}

fn Axis.without_points(self, removed: List<Point>) -> Axis {
  claim succeeds == @can_reshape(:remove(removed))
  claim if succeeds { is_reshaped(self, result, :remove(removed)) }

  var points = copy @points
  for done, point in removed {
    invariant points.size == @points.size - done,
      are_distinct(points),
      are_distinct(removed[..done])
    invariant every other in removed[..done] { @points.has(other) }
    invariant every other: Point {
      points.has(other) == (@points.has(other) and not removed[..done].has(other))
    }

    _ = points.remove(points.find(point) else fail Rejection.no_point)
  }

  Axis(@quantity, points)
}

// A place on an axis, which is `past` units into the segment that starts at point number `index`.
pub data Position { index: Size, past: Point, width: Point } where 1 <= width and past <= width

// Like the controller, this treats a point beyond either end of the axis as that end.
pub fn Axis.locate(self, point: Point) -> Position {
  claim result.index + 1 < @points.size
  claim result.width == @points[result.index + 1] - @points[result.index]
  claim @points[result.index] + result.past == point.clamp(@points[0], @points[@points.size - 1])
  claim result.past < result.width or result.index + 2 == @points.size

  last = @points.size - 1
  held = point.clamp(@points[0], @points[last])
  index = @points[1..last].partition_point(inner => inner <= held)
  Position { index, past: held - @points[index], width: @points[index + 1] - @points[index] }
}

// A point of either of two axes, and its position on each.
pub data GridLine { point: Point, on_first: Position, on_second: Position }

pub spec fn GridLine.is_on(self, first: Axis, second: Axis) -> Bool {
  @on_first == first.locate(@point) and @on_second == second.locate(@point)
}

pub fn grid_lines(first: Axis, second: Axis) -> List<GridLine> {
  claim every line in result {
    line.is_on(first, second) and (first.points + second.points).has(line.point)
  }

  claim every point in first.points + second.points {
    any line in result { line.point == point }
  }

  claim every j in 0..result.size {
    every i in 0..j { result[i].point < result[j].point }
  }

  unsorted = first.points + second.points.filter(point => not first.points.has(point))
  prove unsorted.all_distinct(point => point)
  proof permutation_distinct(unsorted.sorted(), unsorted, point => point)
  points = unsorted.sorted()
  points.map(point => GridLine {
    point,
    on_first: first.locate(point),
    on_second: second.locate(point),
  })
}
