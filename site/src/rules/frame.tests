fn accepts(across: (Coordinate, Coordinate), down: (Coordinate, Coordinate)) -> Bool {
  sides = [across, down].map(((x, y)) => Point { x, y })
  Frame.checked(Point { x: 0, y: 0 }, sides[0], sides[1]) is not none
}

test "a frame may be 96% of the canvas, and no more" {
  expect accepts((9_600, 0), (0, 9_600))
  expect not accepts((9_601, 0), (0, 100))
  expect not accepts((100, 0), (0, -9_601))
  expect not accepts((20_000, 0), (0, 20_000))
}

test "a frame may be turned, mirrored, or flattened to a line or a point" {
  expect accepts((5_000, 5_000), (-5_000, 5_000))
  expect accepts((-5_000, 0), (0, 5_000))
  expect accepts((0, 0), (0, 1_600))
  expect accepts((0, 0), (0, 0))
}

test "short sides are refused if they stretch the diagonal" {
  expect not accepts((8_000, 1_000), (8_000, -1_000))
}
