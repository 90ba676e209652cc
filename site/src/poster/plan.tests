import shading { vec2 }
import ../rules/hull { Spot }

test parse_side {
  "200"    => 200
  " 4000 " => 4000
  "199"    => none
  "4001"   => none
  "500.5"  => none
  ""       => none
  "-500"   => none
  "1e3"    => none
}

fn is_square_pixeled(camera: Camera2d, width: Side, height: Side) -> Bool {
  (camera.size.x / F32(width) / (camera.size.y / F32(height)) - 1).abs() < 1e-5
}

type Place = Int where -5_000_000 <= it <= 5_000_000
type Length = Int where 0 <= it <= 2_000_000

test "the whole painting is centered, with the margins that were asked for, wherever it lies" (
  x: Place,
  y: Place,
  across: Length,
  down: Length,
  width: Side,
  height: Side,
) {
  box = Bounds { low: Spot { x, y }, high: Spot { x: x + across, y: y + down } }
  camera = whole_painting(box, width, height)
  before = (viewport.on_canvas(box.low) - camera.top_left).over(camera.size)
  after = (camera.top_left + camera.size - viewport.on_canvas(box.high)).over(camera.size)
  expect (before - after).max_abs_component() < 0.001 and is_square_pixeled(camera, width, height)
  expect min(before.x, before.y) >= 0.03

  // The closest zoom shows 2.3 / 32 of a unit.
  shorter = min(camera.size.x, camera.size.y)
  expect shorter >= 0.071875
  expect min(before.x, before.y) <= 0.08 or shorter < 0.0719
}

test "this view keeps its center and all that's in sight, and adds only at two edges" (
  width: Side,
  height: Side,
  pane_width: Side,
  pane_height: Side,
) {
  (sight, pane) =
    (Viewport { center: vec2(3, -2), reach: 0.5 }, vec2(F32(pane_width), F32(pane_height)))
  camera = this_view(sight, pane, width, height)
  expect (camera.top_left + camera.size / 2 - sight.center).length() < 1e-4
  growth = camera.size.over(pane / min(pane.x, pane.y))
  expect (min(growth.x, growth.y) - 1).abs() < 1e-5 and is_square_pixeled(camera, width, height)
}
