test "an axis has 2 to 64 points, which increase strictly" {
  expect Axis(:speed, [0, 65_535]).points == [0, 65_535]
  expect Axis(:speed, [800]) fails :size
  expect Axis(:speed, List.filled_by(65, i => Point(i))) fails :size
  expect Axis(:load, [10, 20, 20]) fails :order
  expect Axis(:load, [10, 30, 20]) fails :order
}

test "a point is located in its segment, or at the nearer end" {
  axis = Axis(:speed, [1000, 2000, 4000])
  expect axis.locate(0) == Position { index: 0, past: 0, width: 1000 }
  expect axis.locate(1999) == Position { index: 0, past: 999, width: 1000 }
  expect axis.locate(2000) == Position { index: 1, past: 0, width: 2000 }
  expect axis.locate(4000) == Position { index: 1, past: 2000, width: 2000 }
  expect axis.locate(65_535) == Position { index: 1, past: 2000, width: 2000 }
}

test "a point moves anywhere between its neighbors" {
  axis = Axis(:speed, [1000, 2000, 4000])
  expect axis.with_point_moved(2000, 3999).points == [1000, 3999, 4000]
  expect axis.with_point_moved(1000, 0).points == [0, 2000, 4000]
  expect axis.with_point_moved(2000, each(0, 1000, 4000, 4001)) fails :order
  expect axis.with_point_moved(2001, 2002) fails :no_point
}

test "points are inserted and removed in any order, at the ends too" {
  axis = Axis(:load, [1000, 2000, 4000, 5000])
  expect axis.reshaped(:insert([65_535, 0, 3000]))
    == Axis(:load, [0, 1000, 2000, 3000, 4000, 5000, 65_535])
  expect axis.reshaped(:remove([5000, 1000])) == Axis(:load, [2000, 4000])
  expect axis.reshaped(:insert([7, 9, 7])) fails :order
  expect axis.reshaped(:remove([2000, 2000])) fails :no_point
}

test "a reshaped axis has 2 to 64 points" {
  axis = Axis(:speed, [1000, 2000, 4000])
  points = List.filled_by(65, i => Point(i))
  expect axis.reshaped(:insert(points[..61])).points.size == 64
  expect axis.reshaped(:insert(points[..62])) fails :size
  expect axis.reshaped(:remove([4000, 1000])) fails :size
  expect axis.reshaped(:remove(axis.points)) fails :size
  expect axis.reshaped(:respace(points[..each(2, 64)])) succeeds
  expect axis.reshaped(:respace(points[..each(1, 65)])) fails :size
}
