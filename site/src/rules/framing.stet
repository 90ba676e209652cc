// How much of the canvas has to be shown, for a box to fit in the middle of a picture. As in a
// Viewport, that's the `side` of the largest square in the picture, and here it's in steps.
import ./hull { Bounds }

pub type Pixels = Int where it >= 1

// A rectangle in the middle of a picture.
pub data Room { width: Pixels, height: Pixels }

// Whether a length in steps takes no more than `room` pixels, where `side` takes `shorter`.
pub spec fn fits(length: Int, room: Int, side: Int, shorter: Int) -> Bool {
  length * shorter <= room * side
}

// The least side at which it fits.
fn side_for(length: Int, room: Pixels, shorter: Pixels) -> Int {
  claim every side: Int { fits(length, room, side, shorter) == (side >= result) }

  (length * shorter).ceil_div(room)
}

// A box is clear of something that covers the pane if it's no wider than the room that's left
// beside it, or no higher than the room above or below it.
pub spec fn is_clear(box: Bounds, inside: Room, beside: [Room], side: Int, shorter: Int) -> Bool {
  fits(box.width(), inside.width, side, shorter)
    and fits(box.height(), inside.height, side, shorter)
    and every room in beside {
      fits(box.width(), room.width, side, shorter) or fits(box.height(), room.height, side, shorter)
    }
}

// The least side at which a box is `inside` the pane, and `beside` each thing that covers it.
pub fn side_to_clear(box: Bounds, inside: Room, beside: [Room], shorter: Pixels) -> Int {
  claim every side: Int {
    is_clear(box, inside, beside, side, shorter) == (side >= result)
  }

  (width, height) = (box.width(), box.height())
  var least = max(side_for(width, inside.width, shorter), side_for(height, inside.height, shorter))
  for room in beside {
    past = min(side_for(width, room.width, shorter), side_for(height, room.height, shorter))
    least = max(least, past)
  }

  least
}

// The side at which a box has a margin of 5% of a poster, unless that's closer than `closest`.
pub fn side_with_margin(box: Bounds, poster: Room, closest: Int) -> Int {
  require closest >= 100
  spec width = box.width() * 100
  spec height = box.height() * 100
  spec shorter = min(poster.width, poster.height)
  claim result >= closest

  // There's at least 3% at every edge, and no more than 7% at two of them.
  claim fits(width, poster.width * 94, result, shorter)
    and fits(height, poster.height * 94, result, shorter)
  claim result == closest
    or not fits(width, poster.width * 86, result, shorter)
    or not fits(height, poster.height * 86, result, shorter)

  inside = Room { width: poster.width * 9, height: poster.height * 9 }
  max(side_to_clear(box, inside, [], min(poster.width, poster.height) * 10), closest)
}
