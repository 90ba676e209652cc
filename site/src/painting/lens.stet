// Which part of the canvas the painting shows.
import shading { Vec2, clamp, vec2 }
import extra/gestures { Motion }
import ../viewport { Viewport }

const whole_canvas = Viewport { reach: 1.15 }

// Any closer, and so few tokens land in sight that the picture takes minutes to appear.
const least_reach = whole_canvas.reach / 32
const most_reach = whole_canvas.reach * 4

pub var sight = whole_canvas

pub live can_zoom_in = @sight.reach > least_reach
pub live can_zoom_out = @sight.reach < most_reach
pub live is_close_up = @sight.reach < whole_canvas.reach / 1.9

pub fn reset() { @sight = whole_canvas }

pub fn zoom(scale: F64) {
  @sight.reach = clamp(@sight.reach / F32(scale), least_reach, most_reach)
}

// Pans and zooms, so that what was under the gesture stays under it.
pub fn follow(motion: Motion, event: PointerEvent) {
  held = @sight.under(PointerEvent { ..event, x: motion.x - motion.dx, y: motion.y - motion.dy })
  zoom(motion.scale)
  slipped = held - @sight.under(PointerEvent { ..event, x: motion.x, y: motion.y })
  shift(slipped)
}

// Moves by a share of the square that's in sight.
pub fn pan(share: Vec2) { shift(share * 2 * @sight.reach) }

fn shift(distance: Vec2) {
  limit = vec2(most_reach, most_reach)
  @sight.center = (@sight.center + distance).min(limit).max(-limit)
}
