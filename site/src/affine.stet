// The geometry of frames, in floats. An Affine may be any parallelogram, so it has to pass
// `to_frame` before a station can have it.
import shading { Vec2, direction, vec2 }
import ./rules/frame { Coordinate, Frame, Point, unit }
import ./rules/links { StationId }
import ./rules/network { Network }

// In radians. Turning by this much each time spreads any number of things evenly.
pub const golden_angle = 2.4

pub data Affine { center: Vec2, across: Vec2, down: Vec2 }
pub Affine is vector

pub fn Affine.from_frame(source: Frame) -> Affine {
  Affine {
    center: from_point(source.center),
    across: from_point(source.across),
    down: from_point(source.down),
  }
}

// An empty slot gives a point.
pub fn Affine.of_station(network: Network, id: StationId) -> Affine {
  station = network.slots[id] else return Affine.square(Vec2.zero(), 0)
  Affine.from_frame(station.frame)
}

// A square that's turned clockwise by an angle in radians.
pub fn Affine.square(center: Vec2, scale: F32, angle: F32 = 0) -> Affine {
  across = direction(angle) * scale
  Affine { center, across, down: across.perpendicular() }
}

// Returns none if it doesn't shrink, or is too far from the canvas.
pub fn Affine.to_frame(self) -> Frame? {
  Frame.checked(try to_point(@center), try to_point(@across), try to_point(@down))
}

pub fn Affine.apply(self, at: Vec2) -> Vec2 { @center + @across * at.x + @down * at.y }

// The share of the canvas that it covers.
pub fn Affine.area(self) -> F32 { @across.cross(@down).abs() }

// Its longer side, as a share of the canvas's.
pub fn Affine.scale(self) -> F32 { max(@across.length(), @down.length()) }

// The same shape, moved so that it takes `from` to `to`.
pub fn Affine.pinned(self, from: Vec2, to: Vec2) -> Affine {
  Affine { ..self, center: @center + to - @apply(from) }
}

// Turns it about its center by the angle of `by`, and scales it by the length.
pub fn Affine.turned(self, by: Vec2) -> Affine {
  Affine { center: @center, across: @across.rotate(by), down: @down.rotate(by) }
}

fn from_point(point: Point) -> Vec2 { vec2(F32(point.x), F32(point.y)) / unit }

fn to_point(at: Vec2) -> Point? {
  Point { x: try to_coordinate(at.x), y: try to_coordinate(at.y) }
}

fn to_coordinate(length: F32) -> Coordinate? { Coordinate.of(try (length * unit).round().to_int()) }

// The floats put a position where its frame's whole numbers do, but for rounding. So they shrink
// distances as the frame does. Tokens stay well within 100 of the middle.
pub proof fn floats_follow_the_frame(source: Frame, at: Vec2) {
  require at.x.abs() <= 100 and at.y.abs() <= 100

  spec moved = Affine.from_frame(source).apply(at)
  spec (x, y) = (F64(at.x), F64(at.y))
  spec rounding = 1e-6 * (1 + x.abs() + y.abs())
  claim (F64(moved.x) - precisely(source.center.x, source.across.x, source.down.x, x, y)).abs()
    <= rounding
  claim (F64(moved.y) - precisely(source.center.y, source.across.y, source.down.y, x, y)).abs()
    <= rounding
}

spec fn precisely(center: Coordinate, across: Coordinate, down: Coordinate, x: F64, y: F64) -> F64 {
  (F64(center) + F64(across) * x + F64(down) * y) / 10_000
}
