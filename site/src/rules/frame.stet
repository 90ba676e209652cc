// A station's frame shows where the station puts the canvas. The canvas is the square that reaches
// one `unit` each way from its middle, and its frame is a smaller parallelogram. Frames are kept in
// whole numbers, so that there's no rounding in the test of whether one shrinks.

pub const unit = 10_000

// A length of one `unit` is no longer than this after any station.
pub const longest = 9_600

pub type Coordinate = Int where -2 * unit <= it <= 2 * unit
pub data Point { x: Coordinate, y: Coordinate }

// `across` reaches from the center to the middle of the frame's right side, and `down` to the
// middle of its bottom.
pub type Frame { pub readonly center: Point, pub readonly across: Point, pub readonly down: Point }
  claim shrinks(@across, @down)

// Returns none if such a frame wouldn't shrink what it's given.
pub fn Frame.checked(center: Point, across: Point, down: Point) -> Frame? {
  claim (result is none) == not shrinks(across, down)
  claim if result is some(frame) {
    frame.center == center and frame.across == across and frame.down == down
  }

  if shrinks(across, down) { Frame { center, across, down } } else { none }
}

// Two short sides aren't enough, since sides that lean together stretch the diagonal between them.
// The room that they have to spare must make up for the lean.
fn shrinks(across: Point, down: Point) -> Bool {
  lean = dot(across, down)
  room(across) >= 0 and room(down) >= 0 and room(across) * room(down) >= lean * lean
}

fn room(side: Point) -> Int { longest * longest - dot(side, side) }

fn dot(a: Point, b: Point) -> Int { a.x * b.x + a.y * b.y }

// Whether two positions that are (x, y) apart end up at most 96% as far apart. Both sides are
// squares of lengths.
spec fn brings_closer(across: Point, down: Point, x: Int, y: Int) -> Bool {
  (new_x, new_y) = (across.x * x + down.x * y, across.y * x + down.y * y)
  (new_x * new_x + new_y * new_y) * 100 * 100 <= (x * x + y * y) * unit * unit * 96 * 96
}

pub proof fn every_frame_shrinks_every_distance(frame: Frame, x: Int, y: Int) {
  claim brings_closer(frame.across, frame.down, x, y)

  room_covers_lean(room(frame.across), room(frame.down), dot(frame.across, frame.down), x, y)
}

proof fn room_covers_lean(p: Int, q: Int, lean: Int, x: Int, y: Int) {
  require p >= 0 and q >= 0 and p * q >= lean * lean
  claim p * x * x + q * y * y >= 2 * lean * x * y

  difference = p * x * x + q * y * y - 2 * lean * x * y
  (root, spare) = (p * x - lean * y, p * q - lean * lean)

  // Multiplying the difference by p completes a square.
  prove p * difference == root * root + spare * (y * y)
  if p == 0 { prove lean == 0 } else { factor_of_squares(p, difference, root, spare, y) }
}

proof fn factor_of_squares(p: Int, factor: Int, root: Int, spare: Int, y: Int) {
  require p > 0 and spare >= 0 and p * factor == root * root + spare * (y * y)
  claim factor >= 0
}
