// Each pane shows a square in its middle, as large as will fit. An <svg> fits its viewBox in the
// same way, so the handles and labels line up with what the GPU draws under them.
import shading { Camera2d, Vec2, vec2 }
import ./rules/hull { Bounds, Spot, steps_per_unit }

// The square reaches `reach` each way from `center`.
pub data Viewport { center: Vec2 = Vec2.zero(), reach: F32 }

// The painting's usual view.
pub const whole_canvas = Viewport { reach: 1.15 }

// What the painting's <svg> shows, in its own units. At the usual view those are hundredths of the
// canvas's.
pub const whole_easel = Viewport { reach: whole_canvas.reach * 100 }

// Any closer, and so few tokens land in sight that the picture takes minutes to appear.
pub const least_reach = whole_canvas.reach / 32

// The square that has this side, in steps, and the box in its middle.
pub fn Viewport.round(box: Bounds, side: Int) -> Viewport {
  center = on_canvas(box.low).mix(on_canvas(box.high), 0.5)
  Viewport { center, reach: F32(side) / steps_per_unit / 2 }
}

pub fn on_canvas(spot: Spot) -> Vec2 { vec2(F32(spot.x), F32(spot.y)) / steps_per_unit }

pub fn Viewport.camera(self, width: F32, height: F32) -> Camera2d {
  size = vec2(width, height) * @pixel_size(width, height)
  Camera2d { top_left: @center - size / 2, size }
}

pub fn Viewport.pixel_size(self, width: F32, height: F32) -> F32 {
  2 * @reach / max(min(width, height), 1)
}

// The viewBox of an <svg> that shows this square.
pub fn Viewport.view_box(self) -> Text {
  (corner, side) = (@center - @reach, 2 * @reach)
  "{corner.x} {corner.y} {side} {side}"
}

// The place that's under the pointer.
pub fn Viewport.under(self, event: PointerEvent) -> Vec2 {
  from_middle = vec2(F32(event.x - event.width / 2), F32(event.y - event.height / 2))
  @center + from_middle * @pixel_size(F32(event.width), F32(event.height))
}

expect whole_easel.view_box() == "-115 -115 230 230"
