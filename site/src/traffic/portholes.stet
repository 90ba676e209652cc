// A porthole is the circle of the canvas that a station's disc shows. It's fitted to a sample of
// the station's stamps, since a hull round all that it could ever paint may be mostly empty.
import shading { Vec2, vec2 }
import ../affine { Affine }
import ../rules/lasting
import ../rules/links { StationId, most_stations }
import ../rules/moves
import ../rules/network { Network }
import ../settling

// A disc has to hold 95% of the stamps. It holds all of the sample but its farthest 3.5%, which
// leaves room for the luck of the draw.
const sample_size = 2_000
const strays = 70

// How much of the disc's radius the picture takes up.
const fullness = 0.92

// A stamp that's up to a fifth further out than the rest isn't left out as a stray. It's likely to
// be the tip of a corner, which the shape would look wrong without.
const stray_allowance = 1.2

// How far a square frame's sides are from its center, as a share of the radius of the circle round
// it. At 0.707 its corners would just fit. This gives up their tips for a larger picture.
const frame_fullness = 0.74

// A hop can round a token's F32s by about 1.2e-7 of their size. Each later hop may shrink that by
// only 4%, so it can add up to 25 times as much, which is a little under this.
const token_rounding = 4e-6

// A dot is kept within this share of the disc's radius, well clear of where stamps fade at the rim.
const dot_reach = 0.8

// A porthole is measured against the circle round its station's frame, so that it keeps up with a
// drag. By default it's that circle.
pub data Porthole { offset: Vec2 = Vec2.zero(), growth: F32 = 1 }
pub Porthole is vector

pub fn Porthole.center(self, frame: Affine) -> Vec2 { frame.center + @offset }

pub fn Porthole.radius(self, frame: Affine) -> F32 { radius_round(frame) * @growth }

// Even a frame that has been crushed to a point needs a radius, for the zoom to divide by.
fn radius_round(frame: Affine) -> F32 { max(frame.scale(), 0.01) / frame_fullness }

// One for each slot. A station that has no part in the lasting painting shows its frame.
pub fn fit(network: Network) -> List<Porthole> {
  shapes = List.filled_by(most_stations, id => Affine.of_station(network, id))
  arrivals = settled_arrivals(network)
  List.filled_by(most_stations, id => {
    if not lasting.paints(network, id) { return Porthole {} }

    // The same routes are drawn each time, so that the discs don't shake.
    stamps = List.filled_by(sample_size, k => draw_stamp(shapes, arrivals, id, seed: u32(k)))
    porthole_on(stamps, shapes[id])
  })
}

fn porthole_on(stamps: [Vec2], frame: Affine) -> Porthole {
  (center, reach) = circle_round(stamps)
  (offset, usual) = (center - frame.center, radius_round(frame))
  rounding = token_rounding * (1 + center.length())
  if reach > rounding {
    return Porthole { offset, growth: (reach + rounding) / fullness / usual }
  }

  // A part that's smaller than a token's rounding is a dot, which is no clearer from close up. It
  // keeps its place in the frame, unless the porthole has to move to take it in.
  Porthole { offset: offset.normalize_or_zero() * max(offset.length() - usual * dot_reach, 0) }
}

// For each station, a running total of the traffic that comes to it from each of the others.
type Arrivals = [[F64; most_stations]; most_stations]

fn settled_arrivals(network: Network) -> Arrivals {
  shares = settling.shares(network)
  var arrivals = [[0.0; most_stations]; most_stations]
  for to in 0..most_stations {
    var total = 0.0
    for from, exits in network.links.exits {
      if exits[to] > 0 {
        total += shares[from] * F64(exits[to]) / F64(links.ticket_count(exits))
      }

      arrivals[to][from] = total
    }
  }

  arrivals
}

// Draws a token's route backward from the station, until where it began no longer matters. Going
// forward, a token might take years to visit a station that has little traffic.
fn draw_stamp(shapes: [Affine], arrivals: Arrivals, id: StationId, seed: u32) -> Vec2 {
  var station = id, dice = moves.scramble(seed)

  // The route so far takes (u, v) to (x + a u + b v, y + c u + d v). Affines are ten times as slow.
  var x = 0.0, y = 0.0, a = 1.0, b = 0.0, c = 0.0, d = 1.0

  // This stops once the route shrinks everything to 1e-7, which an F32 would round away.
  while a * a + b * b + c * c + d * d > 1e-14 {
    (center, across, down) = (shapes[station].center, shapes[station].across, shapes[station].down)
    x += a * F64(center.x) + b * F64(center.y)
    y += c * F64(center.x) + d * F64(center.y)
    (a, b) = (a * F64(across.x) + b * F64(across.y), a * F64(down.x) + b * F64(down.y))
    (c, d) = (c * F64(across.x) + d * F64(across.y), c * F64(down.x) + d * F64(down.y))

    dice = dice +% 1
    totals = arrivals[station]
    ticket = F64(moves.scramble(dice)) / (1 << 32) * totals[most_stations - 1]
    station = totals.find_where(total => ticket < total) else panic("it paints, so traffic comes")
  }

  vec2(F32(x), F32(y))
}

// The center and radius of a circle round all but the strays.
fn circle_round(stamps: [Vec2]) -> (Vec2, F32) {
  half = stamps.size / 2
  middle = vec2(ranked(stamps.map(at => at.x), half), ranked(stamps.map(at => at.y), half))
  limit =
    ranked(stamps.map(at => (at - middle).length()), stamps.size - 1 - strays) * stray_allowance

  // Pulling a stray in, where leaving it out would do, keeps the circle from jumping.
  pulled = stamps.map(at => {
    distance = (at - middle).length()
    if distance > limit { middle.mix(at, limit / distance) } else { at }
  })

  var low = middle, high = middle
  for at in pulled { (low, high) = (low.min(at), high.max(at)) }
  center = low.mix(high, 0.5)
  var reach: F32 = 0
  for at in pulled { reach = max(reach, (at - center).length()) }
  (center, reach)
}

fn ranked(take numbers: List<F32>, rank: Size) -> F32 {
  numbers.sort_with((one, other) => one < other)
  numbers[rank]
}
