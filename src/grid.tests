fn sample() -> Grid {
  Grid(Axis(:speed, [1000, 2000, 4000]), Axis(:load, [200, 600]), [100, 200, 300, 50, 120, 260])
}

test "a grid takes one value, or one for each cell" {
  (speeds, loads) = (Axis(:speed, [1, 2, 3]), Axis(:load, [1, 2]))
  expect Grid(speeds, loads, [7]).rows == [[7, 7, 7], [7, 7, 7]]
  expect sample().rows == [[100, 200, 300], [50, 120, 260]]
  expect Grid(speeds, loads, [1, 2, 3, 4, 5]) fails :size
  expect Grid(loads, speeds, [7]) fails :quantity
}

test "a lookup interpolates inside the axes, and holds the edge outside them" {
  grid = sample()
  expect grid.lookup(2000, 600) == 120
  expect grid.lookup(3000, 200) == 250
  expect grid.lookup(1500, 400) == 118  // 117.5
  expect grid.lookup(0, 0) == 100
  expect grid.lookup(65_535, 400) == 280
}

test "the widest axes and the most extreme cells don't overflow" {
  (speeds, loads) = (Axis(:speed, [0, 65_535]), Axis(:load, [0, 65_535]))
  (low, high) = (Cell.min_value(), Cell.max_value())
  (speed, load) = (each(0, 1, 32_768, 65_535), each(0, 1, 32_768, 65_535))
  expect Grid(speeds, loads, [low]).lookup(speed, load) == low
  expect Grid(speeds, loads, [high]).lookup(speed, load) == high
  expect Grid(speeds, loads, [low, high, high, low]).lookup(32_768, 32_768) == -1
}

test "resampling interpolates at a point that moves inward, and holds the edge at one that moves out" {
  grid = sample()
  expect grid.resampled(Axis(:speed, [1000, 2500, 6000]), grid.loads).rows
    == [[100, 225, 300], [50, 155, 260]]
  expect grid.resampled(grid.speeds, Axis(:load, [300, 600])).rows
    == [[88, 180, 290], [50, 120, 260]]
}
