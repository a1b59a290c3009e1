const everywhere = Region {
  speeds: Span { low: 0, high: 65_535 },
  loads: Span { low: 0, high: 65_535 },
}

fn grid_of(values: [Cell]) -> Grid {
  Grid(Axis(:speed, [1000, 2000, 3000]), Axis(:load, [200, 400, 600]), values)
}

fn from(speed: Point, load: Point) -> Region {
  Region { speeds: Span { low: speed, high: 65_535 }, loads: Span { low: load, high: 65_535 } }
}

test "a region is set to one value, or to one for each cell" {
  grid = grid_of([0])
  expect set(grid, from(1500, 600), [7]).rows == [[0, 0, 0], [0, 0, 0], [0, 7, 7]]
  expect set(grid, from(2000, 201), [1, 2, 3, 4]).rows == [[0, 0, 0], [0, 1, 2], [0, 3, 4]]
  expect set(grid, from(2000, 201), [1, 2, 3]) fails :size
  expect set(grid, from(3001, 0), [1]) fails :empty
}

test "scaling rounds to the nearest count, and a tie goes up" {
  grid = grid_of([100, 100, 100, 10, 10, -10, 9, 9, -11])
  expect scale(grid, from(2000, 400), 1.05).rows == [[100, 100, 100], [10, 11, -10], [9, 9, -12]]
}

test "scaling is refused if even one cell would overflow" {
  grid = grid_of([1, 1, 1, 1, 1, 1, 1, 1, 1 << 30])
  expect scale(grid, everywhere, 2) fails :overflow
  expect scale(grid, everywhere, -2).rows[2][2] == Cell.min_value()
  expect scale(grid, everywhere, Factor.units(Int.max_value())) fails :overflow
}

test "smoothing spreads a spike, and reads cells outside the region without changing them" {
  expect smooth(grid_of([0, 0, 0, 0, 160, 0, 0, 0, 0]), everywhere).rows
    == [[0, 0, 0], [0, 40, 0], [0, 0, 0]]
  expect smooth(grid_of([160, 0, 0, 0, 0, 0, 0, 0, 0]), everywhere).rows
    == [[160, 40, 0], [40, 10, 0], [0, 0, 0]]
  expect smooth(grid_of([160, 0, 0, 0, 0, 0, 0, 0, 0]), from(2000, 400)).rows
    == [[160, 0, 0], [0, 10, 0], [0, 0, 0]]
}

test "smoothing leaves a plane alone, however uneven its axes are" (
  across: i8,
  down: i8,
  base: i16,
) {
  (speeds, loads) = (Axis(:speed, [0, 7, 900, 65_535]), Axis(:load, [3, 4, 60_000, 60_100]))
  plane = Grid.filled_by(speeds, loads, (row, column) => {
    speeds.points[column] * across + loads.points[row] * down + base
  })

  expect smooth(plane, everywhere) == plane
}

test "smoothing the most extreme cells doesn't overflow" {
  (speeds, loads) = (Axis(:speed, [0, 1, 65_535]), Axis(:load, [0, 65_534, 65_535]))
  grid = Grid(speeds, loads, [each(Cell.min_value(), Cell.max_value())])
  expect smooth(grid, everywhere) == grid
}
