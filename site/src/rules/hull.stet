// Convex polygons and boxes, in whole numbers.

// They're measured in steps, which are ten times as fine as a frame's numbers.
pub const steps_per_unit = 100_000

pub data Spot { x: Int, y: Int }

// ## Boxes

pub data Bounds { low: Spot, high: Spot }

pub fn Bounds.has(self, spot: Spot) -> Bool {
  @low.x <= spot.x <= @high.x and @low.y <= spot.y <= @high.y
}

pub fn Bounds.width(self) -> Int { @high.x - @low.x }

pub fn Bounds.height(self) -> Int { @high.y - @low.y }

// The smallest box that has all the spots.
pub fn bounds_of(spots: [Spot]) -> Bounds? {
  claim (result is none) == spots.is_empty()
  claim if result is some(box) { every spot in spots { box.has(spot) } }

  first = try spots.first()
  var low = first, high = first
  for spot in spots {
    low = Spot { x: min(low.x, spot.x), y: min(low.y, spot.y) }
    high = Spot { x: max(high.x, spot.x), y: max(high.y, spot.y) }
  }

  Bounds { low, high }
}

// ## Polygons

// The corners of a convex polygon round the spots, in order. It cuts any corner that's within about
// `slack` of a straight edge.
pub fn around(spots: [Spot], slack: Int = 0) -> List<Spot> {
  var sorted = spots.sorted_by(spot => (spot.x, spot.y))
  if sorted.size < 2 { return sorted }
  one_side = side_of(sorted, slack)
  sorted.reverse()
  one_side + side_of(sorted, slack)
}

// This is Andrew's monotone chain. It leaves out its last corner, where the other side begins.
fn side_of(sorted: [Spot], slack: Int) -> List<Spot> {
  var side = List<Spot>()
  for spot in sorted {
    while side.size >= 2 and not juts_out(side[side.size - 2], side[side.size - 1], spot, slack) {
      _ = side.pop()
    }

    side.push(spot)
  }

  _ = side.pop()
  side
}

fn juts_out(before: Spot, corner: Spot, after: Spot, slack: Int) -> Bool {
  turn(before, corner, after) > slack * max((after.x - before.x).abs(), (after.y - before.y).abs())
}

// Twice the triangle's area. It's positive if its corners go round the way that a polygon's do.
fn turn(a: Spot, b: Spot, c: Spot) -> Int { (b.x - a.x) * (c.y - a.y) - (b.y - a.y) * (c.x - a.x) }

// Looks for a triangle of the polygon's corners that has the spot in it.
pub fn covers(corners: [Spot], spot: Spot) -> Bool {
  if corners.size < 3 { return false }
  first = corners[0]
  k = 1 + corners[2..corners.size - 1].partition_point(corner => turn(first, corner, spot) > 0)
  is_in_triangle(first, corners[k], corners[k + 1], spot)
}

fn is_in_triangle(a: Spot, b: Spot, c: Spot, spot: Spot) -> Bool {
  turn(a, b, c) > 0 and turn(a, b, spot) >= 0 and turn(b, c, spot) >= 0 and turn(c, a, spot) >= 0
}

pub fn square(low: Spot, side: Int) -> [Spot; 4] {
  high = Spot { x: low.x + side, y: low.y + side }
  [low, Spot { x: high.x, y: low.y }, high, Spot { x: low.x, y: high.y }]
}
