// Networks to start from.
import shading { Vec2, vec2 }
import ./affine { Affine }
import ./rules/links { Link, Weight }
import ./rules/network { Hue, Network, Station }

// Makes a station for each shape, and asks `weight` about each pair of them.
pub fn assemble(parts: [(Affine, Hue)], weight: fn(Int, Int) -> Weight) -> Network {
  stations = parts.map(((shape, hue)) => {
    Station { frame: shape.to_frame() else panic("a pattern's frames must shrink"), hue }
  })

  var made = Network(0, stations[0])
  for id, station in stations { made.put(id, station) }
  for from in 0..parts.size {
    for to in 0..parts.size { made.set_weight(Link { from, to }, weight(from, to)) }
  }

  made
}

pub fn triangle() -> Network {
  corners: [(Affine, Hue); _] = [
    (Affine.square(vec2(0, -0.433), 0.5), 85),
    (Affine.square(vec2(0.5, 0.433), 0.5), 355),
    (Affine.square(vec2(-0.5, 0.433), 0.5), 225),
  ]

  assemble(corners, (_, _) => 1)
}

// Barnsley's fern: the rest of the frond, a leaflet on each side, and the stalk.
pub fn fern() -> Network {
  parts: [(Affine, Hue); _] = [
    (shoot(vec2(0.85, 0.04), vec2(-0.04, 0.85), 0.3), 125),
    (shoot(vec2(-0.15, -0.26), vec2(-0.28, 0.24), 0.083), 55),
    (shoot(vec2(0.012, 0), vec2(0, 0.16), 0), 10),
    (shoot(vec2(0.2, -0.23), vec2(0.26, 0.22), 0.3), 205),
  ]

  weights: [Weight; _] = [40, 5, 1, 5]
  assemble(parts, (_, to) => weights[to])
}

// A copy of a plant that sprouts from its stalk, at this height above the root.
fn shoot(across: Vec2, down: Vec2, height: F32) -> Affine {
  root = vec2(0, 0.94)
  Affine { center: root, across, down }.pinned(root, root - vec2(0, height))
}
