// Convex polygons and boxes, in whole numbers.

// They're measured in steps, which are ten times as fine as a frame's numbers.
pub const steps_per_unit = 100_000

pub data Spot { x: Int, y: Int }

// ## Boxes

pub data Bounds { low: Spot, high: Spot }

pub fn Bounds.has(self, spot: Spot) -> Bool {
  @low.x <= spot.x <= @high.x and @low.y <= spot.y <= @high.y
}

pub fn Bounds.width(self) -> Int { @high.x - @low.x }

pub fn Bounds.height(self) -> Int { @high.y - @low.y }

// The smallest box that has all the spots.
pub fn bounds_of(spots: [Spot]) -> Bounds? {
  claim (result is none) == spots.is_empty()
  claim if result is some(box) {
    every spot in spots { box.has(spot) }
  }

  first = try spots.first()
  var low = first, high = first
  for spot in spots {
    low = Spot { x: min(low.x, spot.x), y: min(low.y, spot.y) }
    high = Spot { x: max(high.x, spot.x), y: max(high.y, spot.y) }
  }

  Bounds { low, high }
}

// ## Polygons

// The corners of a convex polygon round the spots, in order. It cuts any corner that's within about
// `slack` of a straight edge.
pub fn around(spots: [Spot], slack: Int = 0) -> List<Spot> {
  var sorted = spots.sorted_by(spot => (spot.x, spot.y))
  if sorted.size < 2 { return sorted }
  one_side = side_of(sorted, slack)
  sorted.reverse()
  one_side + side_of(sorted, slack)
}

// This is Andrew's monotone chain. It leaves out its last corner, where the other side begins.
fn side_of(sorted: [Spot], slack: Int) -> List<Spot> {
  var side = List<Spot>()
  for spot in sorted {
    while side.size >= 2 and not juts_out(side[side.size - 2], side[side.size - 1], spot, slack) {
      _ = side.pop()
    }

    side.push(spot)
  }

  _ = side.pop()
  side
}

fn juts_out(before: Spot, corner: Spot, after: Spot, slack: Int) -> Bool {
  turn(before, corner, after) > slack * max((after.x - before.x).abs(), (after.y - before.y).abs())
}

// Twice the triangle's area. It's positive if its corners go round the way that a polygon's do.
fn turn(a: Spot, b: Spot, c: Spot) -> Int { (b.x - a.x) * (c.y - a.y) - (b.y - a.y) * (c.x - a.x) }

// Looks for a triangle of the polygon's corners that has the spot in it.
pub fn covers(corners: [Spot], spot: Spot) -> Bool {
  claim if result { surrounds(corners, spot) }

  if corners.size < 3 { return false }
  first = corners[0]
  k = 1 + corners[2..corners.size - 1].partition_point(corner => turn(first, corner, spot) > 0)
  if not is_in_triangle(first, corners[k], corners[k + 1], spot) { return false }

  prove every way: Way { reaches(corners, way, way.along(spot)) } by {
    triangles_surround(first, corners[k], corners[k + 1], spot, way)
  }

  true
}

fn is_in_triangle(a: Spot, b: Spot, c: Spot, spot: Spot) -> Bool {
  turn(a, b, c) > 0 and turn(a, b, spot) >= 0 and turn(b, c, spot) >= 0 and turn(c, a, spot) >= 0
}

pub fn square(low: Spot, side: Int) -> [Spot; 4] {
  high = Spot { x: low.x + side, y: low.y + side }
  [low, Spot { x: high.x, y: low.y }, high, Spot { x: low.x, y: high.y }]
}

// ## What it means to be inside

// A direction, of any length.
pub spec data Way { x: Int, y: Int }

pub spec fn Way.along(self, spot: Spot) -> Int { @x * spot.x + @y * spot.y }

// Whether some corner lies at least this far along.
pub spec fn reaches(corners: [Spot], way: Way, distance: Int) -> Bool {
  any corner in corners { distance <= way.along(corner) }
}

// Whether there's no direction in which the spot is beyond all the corners.
pub spec fn surrounds(corners: [Spot], spot: Spot) -> Bool {
  every way: Way { reaches(corners, way, way.along(spot)) }
}

// The spot is a mean of the corners, each weighted by the area of the triangle that's opposite it.
proof fn triangles_surround(a: Spot, b: Spot, c: Spot, spot: Spot, way: Way) {
  require is_in_triangle(a, b, c, spot)
  claim way.along(spot) <= max(way.along(a), max(way.along(b), way.along(c)))

  (p, q, r) = (turn(b, c, spot), turn(c, a, spot), turn(a, b, spot))
  (u, v, w) =
    (way.along(spot) - way.along(a), way.along(spot) - way.along(b), way.along(spot) - way.along(c))

  // The weights make up the whole triangle, and they balance at the spot.
  prove p + q + r == turn(a, b, c)
  prove p * u + q * v + r * w == 0
  some_term_is_not_positive(p, q, r, u, v, w)
}

proof fn some_term_is_not_positive(p: Int, q: Int, r: Int, u: Int, v: Int, w: Int) {
  require p >= 0 and q >= 0 and r >= 0 and p + q + r > 0 and p * u + q * v + r * w == 0
  claim u <= 0 or v <= 0 or w <= 0
}
