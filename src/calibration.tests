fn sample() -> Calibration {
  var calibration = Calibration.empty()
  calibration.add_axis("rpm", Axis(:speed, [1000, 2000, 4000]))
  calibration.add_axis("map", Axis(:load, [200, 600]))
  calibration.add_table("spark", "rpm", "map", [100, 200, 300, 50, 120, 260])
  calibration
}

test "a new part needs a free name, and a table needs its axes" {
  var calibration = sample()
  expect calibration.add_axis("rpm", Axis(:speed, [1, 2])) fails :exists(:axis("rpm"))
  expect calibration.add_table("spark", "rpm", "map", [0]) fails :exists(:table("spark"))
  expect calibration.add_table("fuel", "rpm", "tps", [0]) fails :missing(:axis("tps"))
  expect calibration == sample()
}

test "a table can't be put together with other points than its own" {
  var axes = copy sample().axes
  axes["rpm"] = Axis(:speed, [1000, 2500, 4000])
  expect Calibration(axes, sample().tables) fails :conflict(:table("spark"))
}

test "there's a quota on axes and on tables" {
  var calibration = sample()
  for i in 2..max_axes { calibration.add_axis("axis{i}", Axis(:speed, [1, 2])) }
  for i in 1..max_tables { calibration.add_table("table{i}", "rpm", "map", [0]) }
  expect calibration.add_axis("extra", Axis(:speed, [1, 2])) fails :full
  expect calibration.add_table("extra", "rpm", "map", [0]) fails :full
}
