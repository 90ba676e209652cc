// What a poster is to show.
import graphics { Extent }
import shading { Camera2d, Vec2 }
import ../rules/framing { Room }
import ../rules/hull { Bounds, steps_per_unit }
import ../rules/network { Network }
import ../viewport { Viewport, least_reach }

pub type Side = Int where 200 <= it <= 4_000

pub fn parse_side(text: Str) -> Side? { Side.of(try text.trim().to_int()) }

pub table Paper | label: Str {
  dark          | "Dark"
  white         | "White"
  clear         | "Clear"
}

pub data Plan { network: Network, width: Extent, height: Extent, paper: Paper, camera: Camera2d }

// The same picture, with no more than this many pixels each way.
pub fn Plan.shrunk_to(self, most: Extent) -> Plan {
  longer = max(max(@width, @height), most)
  Plan {
    ..self,
    width: (@width * most).ceil_div(longer),
    height: (@height * most).ceil_div(longer),
  }
}

pub fn whole_painting(box: Bounds, width: Side, height: Side) -> Camera2d {
  closest = (2 * least_reach * steps_per_unit).ceil().to_int() else panic("it's a small number")
  side = framing.side_with_margin(box, Room { width, height }, closest)
  Viewport.round(box, side).camera(F32(width), F32(height))
}

// All that a pane of this size shows, and more at two of its edges if their shapes differ.
pub fn this_view(sight: Viewport, pane: Vec2, width: Side, height: Side) -> Camera2d {
  shown = sight.camera(pane.x, pane.y).size
  pixel_size = max(shown.x / F32(width), shown.y / F32(height))
  reach = pixel_size * F32(min(width, height)) / 2
  Viewport { ..sight, reach }.camera(F32(width), F32(height))
}
