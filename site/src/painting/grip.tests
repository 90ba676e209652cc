fn half() -> Frame {
  Affine.square(vec2(0.2, 0.1), 0.5).to_frame() else panic("it shrinks")
}

test "each grip stays under the pointer" {
  for grip in Grip.all {
    before = Affine.from_frame(half()).apply(grip.place())
    after = Affine.from_frame(grip.drag(half(), vec2(-0.1, 0.25))).apply(grip.place())
    expect (after - before - vec2(-0.1, 0.25)).length() < 0.001
  }
}

test "a corner that's pulled too far stops at 96%, and still turns" {
  // The corner goes from above the center's right to far below its right, which is a quarter turn.
  shape = Affine.from_frame(Grip.corner.drag(half(), vec2(4.5, 5.5)))
  expect (shape.across - vec2(0, 0.96)).length() < 0.001
  expect (shape.down - vec2(-0.96, 0)).length() < 0.001
}

test "a frame that was crushed to a point can be pulled open again" {
  point = Grip.corner.drag(half(), vec2(-0.5, 0.5))
  expect Affine.from_frame(point).area() == 0
  expect Affine.from_frame(Grip.corner.drag(point, vec2(0.5, -0.5))).area() > 0.24
}
