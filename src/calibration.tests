fn sample() -> Calibration {
  var calibration = Calibration.empty()
  calibration.add_axis("rpm", Axis(:speed, [1000, 2000, 4000]))
  calibration.add_axis("map", Axis(:load, [200, 600]))
  calibration.add_table("spark", "rpm", "map", [100, 200, 300, 50, 120, 260])
  calibration
}

test "a new part needs a free name, and a table needs its axes" {
  var calibration = sample()
  expect calibration.add_axis("rpm", Axis(:speed, [1, 2])) fails :exists(:axis("rpm"))
  expect calibration.add_table("spark", "rpm", "map", [0]) fails :exists(:table("spark"))
  expect calibration.add_table("fuel", "rpm", "tps", [0]) fails :missing(:axis("tps"))
  expect calibration == sample()
}

test "a table can't be put together with other points than its own" {
  var axes = copy sample().axes.value
  axes["rpm"] = Axis(:speed, [1000, 2500, 4000])
  expect Calibration(axes, sample().tables, Map(), 0) fails :conflict(:table("spark"))
}

test "a table lists each of its former axes once, and forgets those that were dropped" {
  var calibration = sample()
  for i in 0..5 {
    base = calibration
    calibration.add_axis("rpm{i}", Axis(:speed, [1, 2]))
    calibration.regrid(base, "spark", "rpm{i}", "map")
    if i is 1..=3 { calibration.drop(:axis("rpm{i - 1}")) }
  }

  expect calibration.table("spark").former_axes.map(axis => axis.name) == ["rpm", "rpm3", "map"]
}

test "a limit needs two different tables" {
  var calibration = sample()
  expect calibration.set_limit(Pair { lower: "spark", upper: "spark" }, 0) fails :bad
  expect calibration.set_limit(Pair { lower: "spark", upper: "knock" }, 0) fails :missing(
    :table("knock")
  )
  expect calibration.set_limit(Pair { lower: "idle", upper: "spark" }, 0) fails :missing(
    :table("idle")
  )
}

test "there's a quota on axes, on tables and on limits" {
  var calibration = sample()
  for i in 2..max_axes { calibration.add_axis("axis{i}", Axis(:speed, [1, 2])) }
  for i in 1..max_tables { calibration.add_table("table{i}", "rpm", "map", [0]) }
  expect calibration.add_axis("extra", Axis(:speed, [1, 2])) fails :full
  var crowded = copy calibration.axes.value
  crowded["extra"] = Axis(:speed, [1, 2])
  expect Calibration(crowded, Map(), Map(), 0) fails :full
  expect calibration.add_table("extra", "rpm", "map", [0]) fails :full

  for i in 1..max_limits {
    calibration.set_limit(Pair { lower: "spark", upper: "table{i}" }, 0)
  }

  last = Pair { lower: "table1", upper: "table2" }
  calibration.set_limit(last, 0)
  expect calibration.set_limit(last, 1) succeeds
  expect calibration.set_limit(Pair { lower: "table1", upper: "table3" }, 0) fails :full
}
