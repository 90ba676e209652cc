// Where the frames' letters go. Lengths are in the units of the <svg>.
import shading { Vec2, vec2 }
import ../viewport { whole_easel }
import ./layout { Layout, Patch }

// These are a little more than half of what's drawn, and a letter is largest on a phone.
const letter_half = vec2(6.5, 6.5)
const knob_half = vec2(2.5, 2.5)

// Returns a place for each frame, given its corners. Each letter keeps clear of those before it.
pub fn places(frames: [List<Vec2>], knobs: [Vec2], pane: Layout) -> List<Vec2> {
  scale = 2 * whole_easel.reach / pane.shorter_side()
  var taken =
    pane.covers.map(cover => Patch { center: cover.center * scale, half: cover.half * scale })
  for center in knobs { taken.push(Patch { center, half: knob_half }) }

  var found = List<Vec2>()
  for corners in frames {
    center = place(corners, taken, pane.size * scale / 2)
    taken.push(Patch { center, half: letter_half })
    found.push(center)
  }

  found
}

// A letter is at its frame's first corner, or else at the nearest part of its edge that's in sight.
fn place(corners: [Vec2], taken: [Patch], pane_half: Vec2) -> Vec2 {
  first = corners[0]
  if depth_hidden(first, taken, pane_half) == 0 and distance_from_middle_part(first) == 0 {
    return first
  }

  // These are a hundred places along each of the four sides.
  edge =
    List.filled_by(400, k => corners[k / 100].mix(corners[(k / 100 + 1) % 4], F32(k % 100) / 100))
  edge.min_by(
    at => (depth_hidden(at, taken, pane_half), distance_from_middle_part(at), (at - first).length())
  ) else first
}

// How far a letter here would reach under other things, and beyond the pane.
fn depth_hidden(at: Vec2, taken: [Patch], pane_half: Vec2) -> F32 {
  beyond = (at.abs() + letter_half - pane_half).max(Vec2.zero()).length()
  beyond + taken.sum(patch => {
    overlap = patch.half + letter_half - (at - patch.center).abs()
    max(min(overlap.x, overlap.y), 0)
  })
}

// A letter is easier to find away from the captions at the top, and the switches at the bottom.
fn distance_from_middle_part(at: Vec2) -> F32 {
  (side, top, bottom) = (whole_easel.reach - 7, whole_easel.reach - 21, whole_easel.reach - 43)
  (at - at.max(vec2(-side, -top)).min(vec2(side, bottom))).length()
}
