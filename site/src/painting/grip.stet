// What dragging a frame does to it.
import shading { Vec2, vec2 }
import ../affine { Affine }
import ../rules/frame { Frame }

// The body moves a frame, the corner turns and resizes it, and a side's knob stretches and skews
// it.
pub type Grip = body | corner | side | top

// Where the grip is on the canvas, before the frame shrinks that.
pub fn Grip.place(self) -> Vec2 {
  match self {
    :body => vec2(0, 0)
    :corner => vec2(1, -1)
    :side => vec2(1, 0)
    :top => vec2(0, -1)
  }
}

// The shape that the pointer asks for, which may not shrink.
pub fn Grip.pull(self, shape: Affine, distance: Vec2) -> Affine {
  match self {
    :body => Affine { ..shape, center: shape.center + distance }
    :side => Affine { ..shape, across: shape.across + distance }
    :top => Affine { ..shape, down: shape.down - distance }
    :corner => pull_corner(shape, distance)
  }
}

// A frame that has been crushed to a point has no shape to keep, so it opens as a square.
fn pull_corner(shape: Affine, distance: Vec2) -> Affine {
  is_crushed = (shape.across - shape.down).length() < 0.001
  model = if is_crushed { Affine.square(shape.center, 0.001) } else { shape }
  before = model.across - model.down
  after = before + distance
  model.turned(vec2(before.dot(after), before.cross(after)) / before.length_squared())
}

// Follows the pointer as far as a frame is allowed to go.
pub fn Grip.drag(self, start: Frame, distance: Vec2) -> Frame {
  shape = Affine.from_frame(start)
  wanted = @pull(shape, distance)
  if wanted.to_frame() is some(allowed) { return allowed }

  // A frame that's too large to grow can still turn, so the corner searches outward from nothing.
  safe = if self == :corner { Affine.square(shape.center, 0) } else { shape }
  farthest_allowed(safe, wanted) else start
}

fn farthest_allowed(from: Affine, toward: Affine) -> Frame? {
  var safe = from, refused = toward
  for _ in 0..20 {
    halfway = (safe + refused) / 2
    if halfway.to_frame() is none { refused = halfway } else { safe = halfway }
  }

  safe.to_frame()
}
