// Writes a view for an address, and reads it back.
import shading { vec2 }
import ../viewport { Viewport, least_reach }

// The last letter shows that the last number hasn't been cut short.
pub fn write(seen: Viewport) -> Text { "{seen.center.x}_{seen.center.y}_{seen.reach}r" }

// An edit can leave the view beyond a network's own limits, so this goes by those of any network.
// No painting reaches 71 from the middle, and Show all gives it at least a tenth of the pane.
pub fn parse(text: Str) -> Viewport? {
  [x, y, reach] = (try text.strip_suffix("r")).split('_').list() else return none
  seen = Viewport { center: vec2(try to_length(x), try to_length(y)), reach: try to_length(reach) }
  is_possible = seen.center.max_abs_component() <= 100 and least_reach <= seen.reach <= 1_000
  if is_possible { seen } else { none }
}

fn to_length(text: Str) -> F32? {
  length = F32(try text.to_float())
  if length.is_finite() { length } else { none }
}
