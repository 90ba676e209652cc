import math { pi }

// Enlarges or reduces two sides until they're as long as a frame's may be.
fn at_limit(center: Point, across: Point, down: Point) -> Frame {
  size = [across.x, across.y, down.x, down.y, 1].map(it => it.abs()).max() else 1
  for length in reverse 0..=unit {
    found = Frame.checked(center, scaled(across, length, size), scaled(down, length, size))
    if found is some(largest) { return largest }
  }

  panic("a point shrinks")
}

fn scaled(side: Point, times: Int, over: Int) -> Point {
  Point { x: side.x * times / over, y: side.y * times / over }
}

// The most that's left of a step of length 1, in any direction.
fn least_shrinking(source: Frame, from: Vec2) -> F32 {
  shape = Affine.from_frame(source)
  List
      .filled_by(180, degrees => {
        (shape.apply(from + direction(F32(degrees) * pi / 180)) - shape.apply(from)).length()
      })
      .max()
    else panic("it isn't empty")
}

test "a frame of any shape, at its largest, takes positions to 96% of their distance" (
  center: Point,
  across: Point,
  down: Point,
  from: Point,
) {
  set_time_limit(2m)
  is_point = [across, down].all(side => side == Point { x: 0, y: 0 })
  left = least_shrinking(at_limit(center, across, down), from_point(from) * 40)
  if is_point { expect left == 0 } else { expect 0.959 < left < 0.9601 }
}

test "a frame is the same after a round trip through floats" (
  center: Point,
  across: Point,
  down: Point,
) {
  set_time_limit(2m)
  source = at_limit(center, across, down)
  expect Affine.from_frame(source).to_frame() == source
}
