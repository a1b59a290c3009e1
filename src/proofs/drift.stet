// Proves that no lookup changes by more than DRIFT says. A bound on the change is two limits, one
// that each version places on the other, and a limit that holds on the grid lines holds everywhere.
part of drift

proof fn grid_lines_bound_lookups(before: Grid, after: Grid, size: Int) {
  require size >= 0
  require every load in before.loads.points + after.loads.points {
    every speed in before.speeds.points + after.speeds.points {
      change_of(before, after, speed, load).abs() <= size
    }
  }

  claim lookups_differ_by_at_most(before, after, size)

  prove every speed: Point {
    every load: Point {
      (change_of(before, after, speed, load).abs() <= size)
        == (limit.holds_at(after, before, -size, speed, load)
          and limit.holds_at(before, after, -size, speed, load))
    }
  } by {
    bound_is_two_limits(before, after, size, speed, load)
  }

  prove every speed: Point {
    every load: Point {
      -size <= after.lookup(speed, load) - before.lookup(speed, load) <= size
    }
  } by {
    limit.holds_everywhere(after, before, -size, speed, load)
    limit.holds_everywhere(before, after, -size, speed, load)
  }
}

proof fn bound_is_two_limits(before: Grid, after: Grid, size: Int, speed: Point, load: Point) {
  require size >= 0

  claim (change_of(before, after, speed, load) <= size)
    == limit.holds_at(after, before, -size, speed, load)
  claim (change_of(before, after, speed, load) >= -size)
    == limit.holds_at(before, after, -size, speed, load)

  (old_across, old_down) = (before.speeds.locate(speed), before.loads.locate(load))
  (new_across, new_down) = (after.speeds.locate(speed), after.loads.locate(load))
  rounding_away_keeps_bounds(
    (before.bilinear(old_across, old_down), old_across.width * old_down.width),
    (after.bilinear(new_across, new_down), new_across.width * new_down.width),
    change_of(before, after, speed, load),
    size,
  )
}

// Each fraction is a numerator and a denominator.
proof fn rounding_away_keeps_bounds(was: (Int, Int), now: (Int, Int), change: Int, size: Int) {
  spec difference = now.0 * was.1 - was.0 * now.1
  spec area = was.1 * now.1

  require was.1 >= 1, now.1 >= 1, size >= 0
  require change
    == if difference > 0 { difference.ceil_div(area) } else { difference.floor_div(area) }

  claim (change <= size) == ((now.0 + -size * now.1) * was.1 <= was.0 * now.1)
  claim (change >= -size) == ((was.0 + -size * was.1) * now.1 <= now.0 * was.1)
}

// ## What the search knows partway through

spec fn is_found(before: Grid, after: Grid, worst: Change?) -> Bool {
  if worst is some(found) {
    (before.speeds.points + after.speeds.points).has(found.at.speed)
      and (before.loads.points + after.loads.points).has(found.at.load)
      and found.amount == change_of(before, after, found.at.speed, found.at.load)
      and found.amount != 0
  } else {
    true
  }
}

spec fn covers(before: Grid, after: Grid, worst: Change?, speed: Point, load: Point) -> Bool {
  amount = change_of(before, after, speed, load)
  if worst is some(found) { found.outranks(amount, speed, load) } else { amount == 0 }
}
