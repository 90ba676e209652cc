// Which part of the canvas the painting shows.
import shading { Vec2, vec2 }
import extra/gestures { Motion }
import ../gesture
import ../rules/lasting
import ../settings
import ../studio
import ../viewport { Viewport, least_reach, whole_canvas }
import ./layout
import ./overview

// Zooming out and panning always go this far, and further if Show all does.
const usual_limit = whole_canvas.reach * 4

pub var sight = whole_canvas

// Finding the lasting painting can take too long to do at each step of a drag.
var surveyed = studio.first_network
live painting = lasting.bounds(@surveyed)
live subject = overview.subject(@painting, @surveyed, settings.is_on(:frames))

task survey {
  run while not gesture.is_going_on
  restart on studio.network

  @surveyed = studio.network
}

live sight_of_all = if @subject is some(box) {
  closest = overview.of(box, layout.pane, settings.is_on(:frames))
  Viewport { ..closest, reach: max(closest.reach, whole_canvas.reach) }
} else {
  whole_canvas
}

pub live can_zoom_in = @sight.reach > least_reach
pub live can_zoom_out = @sight.reach < usual_limit or @sight.reach < @sight_of_all.reach

// One click of Zoom in halves the reach, and this counts that as a close-up with some to spare.
pub live is_close_up = @sight.reach < whole_canvas.reach / 1.9

pub fn reset() { @sight = whole_canvas }

pub fn return_to(saved: Viewport) { @sight = saved }

// Leaving a close-up changes the caption, so this looks again once that has been drawn.
pub action show_all() {
  skip if running

  @surveyed = studio.network
  @sight = @sight_of_all
  await next_draw()
  layout.measure()
  @sight = @sight_of_all
}

// An edit may leave the view beyond the limits. Then it goes no further, but doesn't jump back.
pub fn zoom(scale: F64) {
  wanted = max(@sight.reach / F32(scale), least_reach)
  allowed = max(usual_limit, @sight.reach)
  @sight.reach = if wanted <= allowed {
    wanted
  } else {
    min(wanted, max(allowed, @sight_of_all.reach))
  }
}

// Pans and zooms, so that what was under the gesture stays under it.
pub fn follow(motion: Motion, event: PointerEvent) {
  held = @sight.under(PointerEvent { ..event, x: motion.x - motion.dx, y: motion.y - motion.dy })
  zoom(motion.scale)
  slipped = held - @sight.under(PointerEvent { ..event, x: motion.x, y: motion.y })
  shift(slipped)
}

// Moves by a share of the square that's in sight.
pub fn pan(share: Vec2) { shift(share * 2 * @sight.reach) }

fn shift(distance: Vec2) {
  wanted = @sight.center + distance
  var limit = @sight.center.abs().max(vec2(usual_limit, usual_limit))
  if wanted.abs().max(limit) != limit and @subject is some(box) {
    limit = limit.max(viewport.on_canvas(box.low).abs()).max(viewport.on_canvas(box.high).abs())
  }

  @sight.center = wanted.min(limit).max(-limit)
}
