// Proves that a limit which holds on the two tables' grid lines holds at every operating point. It
// does that for two curves first, and then uses that result along the speeds and along the loads.
part of limit

pub proof fn holds_everywhere(lower: Grid, upper: Grid, margin: Int, speed: Point, load: Point) {
  require holds_on_grid_lines(lower, upper, margin)

  claim lower.lookup(speed, load) + margin <= upper.lookup(speed, load)

  prove every line in lower.loads.points + upper.loads.points {
    holds_at(lower, upper, margin, speed, line)
  } by {
    holds_along_speeds(lower, upper, margin, speed, line)
  }

  holds_along_loads(lower, upper, margin, speed, load)

  (lower_across, lower_down) = (lower.speeds.locate(speed), lower.loads.locate(load))
  (upper_across, upper_down) = (upper.speeds.locate(speed), upper.loads.locate(load))
  rounding_keeps_order(
    lower.lookup(speed, load),
    lower.bilinear(lower_across, lower_down),
    lower_across.width * lower_down.width,
    upper.lookup(speed, load),
    upper.bilinear(upper_across, upper_down),
    upper_across.width * upper_down.width,
    margin,
  )
}

proof fn rounding_keeps_order(
  low: Int,
  low_sum: Int,
  low_area: Int,
  high: Int,
  high_sum: Int,
  high_area: Int,
  margin: Int,
) {
  require low_area >= 1, is_rounding(low, low_sum, low_area)
  require high_area >= 1, is_rounding(high, high_sum, high_area)
  require (low_sum + margin * low_area) * high_area <= high_sum * low_area

  claim low + margin <= high
}

// ## Surfaces as curves

// A grid and a margin, cut at one load or at one speed. The values are multiplied by the width of
// the segment that's cut, and by `scale`.

spec fn cut_at_load(grid: Grid, margin: Int, load: Point, scale: Int) -> [Int] {
  down = grid.loads.locate(load)
  range_list(0, grid.speeds.points.size).map(column => {
    (
      blend(grid.rows[down.index][column], grid.rows[down.index + 1][column], down)
        + margin * down.width
    ) * scale
  })
}

spec fn cut_at_speed(grid: Grid, margin: Int, speed: Point, scale: Int) -> [Int] {
  across = grid.speeds.locate(speed)
  range_list(0, grid.loads.points.size).map(row => {
    (
      blend(grid.rows[row][across.index], grid.rows[row][across.index + 1], across)
        + margin * across.width
    ) * scale
  })
}

proof fn cuts_agree(grid: Grid, margin: Int, speed: Point, load: Point, scale: Int) {
  spec across = grid.speeds.locate(speed)
  spec down = grid.loads.locate(load)
  spec value = (grid.bilinear(across, down) + margin * (across.width * down.width)) * scale

  claim height(grid.speeds, cut_at_load(grid, margin, load, scale), speed) == value
  claim height(grid.loads, cut_at_speed(grid, margin, speed, scale), load) == value
}

proof fn holds_along_speeds(lower: Grid, upper: Grid, margin: Int, speed: Point, load: Point) {
  require every line in lower.speeds.points + upper.speeds.points {
    holds_at(lower, upper, margin, line, load)
  }

  claim holds_at(lower, upper, margin, speed, load)

  (low_scale, high_scale) = (upper.loads.locate(load).width, lower.loads.locate(load).width)
  low = cut_at_load(lower, margin, load, low_scale)
  high = cut_at_load(upper, 0, load, high_scale)
  prove every at: Point {
    holds_at(lower, upper, margin, at, load) == is_below(lower.speeds, low, upper.speeds, high, at)
  } by {
    cuts_agree(lower, margin, at, load, low_scale)
    cuts_agree(upper, 0, at, load, high_scale)
  }

  curve_stays_below(lower.speeds, low, upper.speeds, high, speed)
}

proof fn holds_along_loads(lower: Grid, upper: Grid, margin: Int, speed: Point, load: Point) {
  require every line in lower.loads.points + upper.loads.points {
    holds_at(lower, upper, margin, speed, line)
  }

  claim holds_at(lower, upper, margin, speed, load)

  (low_scale, high_scale) = (upper.speeds.locate(speed).width, lower.speeds.locate(speed).width)
  low = cut_at_speed(lower, margin, speed, low_scale)
  high = cut_at_speed(upper, 0, speed, high_scale)
  prove every at: Point {
    holds_at(lower, upper, margin, speed, at) == is_below(lower.loads, low, upper.loads, high, at)
  } by {
    cuts_agree(lower, margin, speed, at, low_scale)
    cuts_agree(upper, 0, speed, at, high_scale)
  }

  curve_stays_below(lower.loads, low, upper.loads, high, load)
}

// ## Curves

// A curve has a value for each point of its axis. This is its interpolation at `at`, multiplied by
// the width of the segment there.
spec fn height(axis: Axis, values: [Int], at: Point) -> Int {
  require values.size == axis.points.size

  position = axis.locate(at)
  blend(values[position.index], values[position.index + 1], position)
}

spec fn is_below(lower: Axis, low: [Int], upper: Axis, high: [Int], at: Point) -> Bool {
  require low.size == lower.points.size, high.size == upper.points.size

  height(lower, low, at) * upper.locate(at).width
    <= height(upper, high, at) * lower.locate(at).width
}

// The nearest point of the axis at or before `at`, or -1 if there's none.
spec fn point_before(axis: Axis, at: Point) -> Int {
  claim result <= at, result == -1 or axis.points.has(result)
  claim every point in axis.points { point <= result or point > at }

  last = axis.points[axis.points.size - 1]
  if at < axis.points[0] {
    -1
  } else if at >= last {
    last
  } else {
    axis.points[axis.locate(at).index]
  }
}

// The nearest point of the axis after `at`, or 65,536 if there's none.
spec fn point_after(axis: Axis, at: Point) -> Int {
  claim result > at, result == 65_536 or axis.points.has(result)
  claim every point in axis.points { point >= result or point <= at }

  last = axis.points[axis.points.size - 1]
  if at < axis.points[0] {
    axis.points[0]
  } else if at >= last {
    65_536
  } else {
    axis.points[axis.locate(at).index + 1]
  }
}

proof fn curve_stays_below(lower: Axis, low: [Int], upper: Axis, high: [Int], at: Point) {
  require low.size == lower.points.size, high.size == upper.points.size
  require every line in lower.points + upper.points { is_below(lower, low, upper, high, line) }

  claim is_below(lower, low, upper, high, at)

  left = max(point_before(lower, at), point_before(upper, at))
  right = min(point_after(lower, at), point_after(upper, at))
  if left == -1 {
    // Both curves are level before their first points,
    prove lower.locate(at) == lower.locate(right) and upper.locate(at) == upper.locate(right)
    prove is_below(lower, low, upper, high, right)
  } else if right == 65_536 {
    // and after their last.
    prove lower.locate(at) == lower.locate(left) and upper.locate(at) == upper.locate(left)
  } else {
    stays_below_between(lower, low, upper, high, left, at, right)
  }
}

spec fn has_no_point_between(axis: Axis, left: Point, right: Point) -> Bool {
  every point in axis.points { point <= left or point >= right }
}

// The height at `right` on the line through the segment of `at`, multiplied by that one's width.
spec fn extended(axis: Axis, values: [Int], at: Point, right: Point) -> Int {
  require values.size == axis.points.size

  Position { index, width, .. } = axis.locate(at)
  past = (right - axis.points[index]).clamp(0, width)
  values[index] * (width - past) + values[index + 1] * past
}

proof fn is_straight_between(axis: Axis, values: [Int], left: Point, at: Point, right: Point) {
  require values.size == axis.points.size,
    left <= at < right,
    has_no_point_between(axis, left, right)

  claim axis.locate(left).width == axis.locate(at).width
  claim height(axis, values, at) * (right - left)
    == height(axis, values, left) * (right - at) + extended(axis, values, at, right) * (at - left)
  claim extended(axis, values, at, right) * axis.locate(right).width
    == height(axis, values, right) * axis.locate(at).width

  (start, middle, end) = (axis.locate(left), axis.locate(at), axis.locate(right))
  past = (right - axis.points[middle.index]).clamp(0, middle.width)
  prove start.index == middle.index
  prove (start.past == middle.past and past == middle.past)
    or (middle.past == start.past + at - left and past == start.past + right - left)
  prove (end.index == middle.index and end.past == past)
    or (end.index == middle.index + 1 and end.past == 0 and past == middle.width)
}

proof fn stays_below_between(
  lower: Axis,
  low: [Int],
  upper: Axis,
  high: [Int],
  left: Point,
  at: Point,
  right: Point,
) {
  require low.size == lower.points.size, high.size == upper.points.size, left <= at < right
  require has_no_point_between(lower, left, right), has_no_point_between(upper, left, right)
  require is_below(lower, low, upper, high, left), is_below(lower, low, upper, high, right)

  claim is_below(lower, low, upper, high, at)

  is_straight_between(lower, low, left, at, right)
  is_straight_between(upper, high, left, at, right)
  (low_width, high_width) = (lower.locate(at).width, upper.locate(at).width)
  (low_end, high_end) = (extended(lower, low, at, right), extended(upper, high, at, right))
  equal_fractions_keep_order(
    (height(lower, low, right), lower.locate(right).width),
    (height(upper, high, right), upper.locate(right).width),
    (low_end, low_width),
    (high_end, high_width),
  )
  start_gap = height(upper, high, left) * low_width - height(lower, low, left) * high_width
  end_gap = high_end * low_width - low_end * high_width
  gap = height(upper, high, at) * low_width - height(lower, low, at) * high_width
  prove gap * (right - left) == start_gap * (right - at) + end_gap * (at - left)
  mul_nonnegative(start_gap, right - at)
  mul_nonnegative(end_gap, at - left)
}

// Each fraction is a numerator and a denominator.
proof fn equal_fractions_keep_order(
  low: (Int, Int),
  high: (Int, Int),
  same_low: (Int, Int),
  same_high: (Int, Int),
) {
  require low.1 >= 1, high.1 >= 1, same_low.1 >= 1, same_high.1 >= 1
  require same_low.0 * low.1 == low.0 * same_low.1, same_high.0 * high.1 == high.0 * same_high.1
  require low.0 * high.1 <= high.0 * low.1

  claim same_low.0 * same_high.1 <= same_high.0 * same_low.1
}
