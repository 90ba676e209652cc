// Networks to start from.
import math { pi, tau }
import shading { Vec2, direction, vec2 }
import ./affine { Affine }
import ./assembly { Part, assemble, fitted }
import ./rules/links { Weight }
import ./rules/network { Hue, Network }

pub table Pattern | title: Str  | caption: Str {
  fern            | "Fern"      | "A repeats the frond, B and D add leaflets, and C makes the stalk."
  triangle        | "Triangle"  | "Cut any one link, and a part goes missing at every scale."
  rosette         | "Rosette"   | "A to D paint one fern, and each loop at E turns it into the next."
  seahorse        | "Seahorse"  | "A barely shrinks, so tokens that loop there wind into a spiral."
  star            | "Star"      | "With no loops, no token passes the same station twice running."
  tree            | "Tree"      | "A and B are the boughs, and C and D press the tree into a trunk."
  snowflake       | "Snowflake" | "Six stations make the tips, and G fills the middle with a copy."
  dragon          | "Dragon"    | "Two stations are enough: each half is a smaller dragon."
  migration       | "Migration" | "One link leads from the triangle to the dragon, and none back."
}

pub fn Pattern.network(self) -> Network { gallery[Int(self)] }

const gallery = Pattern.all.map(build)

fn build(pattern: Pattern) -> Network {
  match pattern {
    :fern => fern()
    :triangle => triangle()
    :rosette => fitted(rosette())
    :seahorse => fitted(seahorse())
    :star => fitted(star())
    :tree => fitted(tree())
    :snowflake => snowflake()
    :dragon => fitted(assemble(dragon_parts(), (_, _) => 1))
    :migration => migration()
  }
}

pub fn triangle() -> Network { assemble(triangle_parts(), (_, _) => 1) }

fn triangle_parts() -> List<Part> {
  [
    (Affine.square(vec2(0, -0.433), 0.5), 85),
    (Affine.square(vec2(0.5, 0.433), 0.5), 355),
    (Affine.square(vec2(-0.5, 0.433), 0.5), 225),
  ]
}

pub fn fern() -> Network {
  by_destination(fern_parts(vec2(0, 0.94), 0.3), [40, 5, 1, 5])
}

// Barnsley's fern: the rest of the frond, a leaflet, the stalk, and a leaflet on the other side.
fn fern_parts(root: Vec2, stalk: F32) -> List<Part> {
  [
    (shoot(vec2(0.85, 0.04), vec2(-0.04, 0.85), root, stalk), 125),
    (shoot(vec2(-0.15, -0.26), vec2(-0.28, 0.24), root, stalk * 0.275), 55),
    (shoot(vec2(0.012, 0), vec2(0, 0.16), root, 0), 10),
    (shoot(vec2(0.2, -0.23), vec2(0.26, 0.22), root, stalk), 205),
  ]
}

// A copy of a plant that sprouts from its stalk, at this height above the root.
pub fn shoot(across: Vec2, down: Vec2, root: Vec2, height: F32) -> Affine {
  Affine { center: root, across, down }.pinned(root, root - vec2(0, height))
}

// The only way back from the turning station is through the stalk's, which flattens the rosette. So
// the ferns' own leaflets are plain ferns.
fn rosette() -> Network {
  var parts = fern_parts(Vec2.zero(), 0.16)
  parts.push((Affine.square(Vec2.zero(), 0.94, angle: -0.62), 320))
  from_fern: [Weight; _] = [60, 8, 1, 8, 9]
  from_turn: [Weight; _] = [0, 0, 1, 0, 14]
  assemble(parts, (from, to) => if from == 4 { from_turn[to] } else { from_fern[to] })
}

fn seahorse() -> Network {
  parts: [Part; _] = [
    (Affine.square(Vec2.zero(), 0.93, angle: 0.42), 215),
    (Affine.square(vec2(0.85, 0), 0.25, angle: 0.9), 15),
    (Affine.square(vec2(0.58, 0.1), 0.13, angle: 3.6), 90),
  ]

  by_destination(parts, [45, 3, 1])
}

fn star() -> Network {
  assemble(ring(5, Affine.square(vec2(0, -0.5), 0.45), 90), (from, to) => if from == to {
    0
  } else {
    1
  })
}

fn tree() -> Network {
  parts: [Part; _] = [
    (Affine.square(vec2(0, -0.5), 0.75, angle: 0.36), 20),
    (Affine.square(vec2(0, -0.42), 0.62, angle: -0.7), 320),
    (shoot(vec2(0.03, 0), vec2(0, 0.3), Vec2.zero(), 0), 70),
    (shoot(vec2(0.04, 0), vec2(0, -0.3), Vec2.zero(), 0.48), 95),
  ]

  by_destination(parts, [30, 20, 1, 1])
}

fn snowflake() -> Network {
  var parts = ring(6, Affine.square(vec2(0, -0.72), 0.29), 190, hue_range: 130)
  parts.push((Affine.square(Vec2.zero(), 0.56), 170))
  assemble(parts, (from, to) => {
    if to == 6 { 3 } else if from < 6 and (from - to).floor_mod(6) is 2..=4 { 0 } else { 1 }
  })
}

fn dragon_parts() -> List<Part> {
  (tail, head) = (vec2(-0.55, -0.22), vec2(0.75, -0.22))
  [
    (Affine.square(tail, 0.7, angle: 3 * pi / 4).pinned(tail, head), 290),
    (Affine.square(tail, 0.7, angle: pi / 4).pinned(tail, tail), 60),
  ]
}

// Tokens leak from a triangle to a dragon, about once in nine hundred hops.
fn migration() -> Network {
  assemble(triangle_parts() + dragon_parts(), (from, to) => match (from, to) {
    (0..=2, 0..=2) => 99
    (2, 3) | (3..=4, 3..=4) => 1
    else => 0
  })
}

// Links every pair of stations, with a weight that depends only on where the link leads.
pub fn by_destination(parts: [Part], weights: [Weight]) -> Network {
  assemble(parts, (_, to) => weights[to])
}

// Copies of a shape, with their centers spaced evenly around the middle of the canvas.
pub fn ring(count: Size, first: Affine, first_hue: Hue, hue_range: Int = 360) -> List<Part> {
  List.filled_by(count, k => {
    center = first.center.rotate(direction(tau * F32(k) / F32(count)))
    (Affine { ..first, center }, (first_hue + hue_range * k / count) % 360)
  })
}
