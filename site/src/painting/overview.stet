// The view that Show all gives.
import shading { Vec2 }
import ../rules/framing { Pixels, Room }
import ../rules/frame { unit }
import ../rules/hull { Bounds, Spot, steps_per_unit }
import ../rules/network { Network }
import ../viewport { Viewport }
import ./layout { Layout }

// A box round the lasting painting, and round every frame if they're shown. The knobs are on the
// frames' edges.
pub fn subject(painting: Bounds?, network: Network, shows_frames: Bool) -> Bounds? {
  claim if painting is some(box) {
    result is some(all) and all.has(box.low) and all.has(box.high)
  }

  var spots = List<Spot>()
  if painting is some(box) { spots.extend([box.low, box.high]) }
  for slot in network.slots {
    if shows_frames and slot is some(station) {
      (center, across, down) = (station.frame.center, station.frame.across, station.frame.down)
      for way in [-1, 1] {
        x = center.x + way * (across.x.abs() + down.x.abs())
        y = center.y + way * (across.y.abs() + down.y.abs())
        spots.push(Spot { x: x * (steps_per_unit / unit), y: y * (steps_per_unit / unit) })
      }
    }
  }

  hull.bounds_of(spots)
}

// The closest view that has the box in its middle, and clear of all that covers the pane.
pub fn of(box: Bounds, pane: Layout, shows_frames: Bool) -> Viewport {
  shorter = pane.shorter_side()

  // Letters and knobs stick out from their frames.
  border = shorter * (if shows_frames { 0.03 } else { 0.01 })
  inside = room_within(pane.size / 2, border, shorter)
  beside = pane.covers.map(cover => room_within(cover.center.abs() - cover.half, border, shorter))
  Viewport.round(box, framing.side_to_clear(box, inside, beside, to_pixels(shorter)))
}

// In a tiny pane a caption may reach the very middle, and then no view would be clear of it. So
// this never gives less than a tenth of the pane.
fn room_within(distance: Vec2, border: F32, shorter: F32) -> Room {
  size = distance.map(length => max(2 * (length - border), shorter / 10))
  Room { width: to_pixels(size.x), height: to_pixels(size.y) }
}

fn to_pixels(length: F32) -> Pixels {
  max(length.floor().to_int() else panic("a pane has a size"), 1)
}
