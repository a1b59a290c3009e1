import ./axis { Axis }

// Two tables on a grid of two speeds and two loads.
fn version(first: [Cell], second: [Cell]) -> Calibration {
  var calibration = Calibration.empty()
  calibration.add_axis("rpm", Axis(:speed, [0, 4]))
  calibration.add_axis("map", Axis(:load, [0, 4]))
  calibration.add_table("b", "rpm", "map", second)
  calibration.add_table("a", "rpm", "map", first)
  calibration
}

fn points_at(pairs: [(Int, Int)]) -> Set<OperatingPoint> {
  Set.of(pairs.map(((speed, load)) => OperatingPoint { speed, load }))
}

test "differences are ranked by size, whatever their sign, and paged" {
  (before, after) = (version([0], [0]), version([0, 8, 0, 8], [0, -12, -4, -8]))
  report = replay(before, after, [], points_at([(4, 4), (0, 0), (2, 0), (4, 0)]), 5)
  expect report.total == 6 and report.kept() == 5
  expect report.page(0, 3) == ["b 4 0 0 -12 -12", "a 4 0 0 8 8", "a 4 4 0 8 8"]
  expect report.page(3, 3) == ["b 4 4 0 -8 -8", "b 2 0 0 -6 -6"]
  expect report.page(5, 3).is_empty()
}

test "a replay can be of some tables, which have to be in both versions" {
  (before, points) = (version([0], [Cell.max_value()]), points_at([(1, 1)]))
  var after = version([1], [Cell.min_value()])
  after.add_table("c", "rpm", "map", [9])
  expect replay(before, after, [], points, 9).total == 2
  expect replay(before, after, ["b", "b"], points, 9).page(0, 9)
    == ["b 1 1 2147483647 -2147483648 -4294967295"]
  expect replay(before, after, ["c"], points, 9) fails :missing(:table("c"))
}

type Small = Int where 0 <= it <= 5

test "a report has the start of the whole sorted list" (
  cells: [i8; 8],
  pairs: List<(Small, Small)>,
  extra: Small,
) {
  values = cells.map(cell => Cell(cell))
  (before, after) = (version([0], [1]), version(values[..4], values[4..]))
  points = points_at(pairs.map(((speed, load)) => (Int(speed), Int(load))))
  if points.is_empty() {
    expect replay(before, after, [], points, extra + 1) fails :empty
    return
  }

  var all = List<(Int, Text, Int, Int, Text)>()
  for name in before.tables.keys() {
    for at in points {
      was = before.table(name).grid.lookup(at.speed, at.load)
      now = after.table(name).grid.lookup(at.speed, at.load)
      line = "{name} {at.speed} {at.load} {was} {now} {now - was}"
      if now != was {
        all.push((-Int(now - was).abs(), name, at.speed, at.load, line))
      }
    }
  }

  report = replay(before, after, [], points, extra + 1)
  expect report.total == all.size
  expect report.page(0, 99) == all.sorted().first_items(extra + 1).map(entry => entry.4)
}
