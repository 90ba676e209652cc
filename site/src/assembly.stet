// Puts a network together from a list of shapes.
import random
import shading { Vec2, direction }
import ./affine { Affine, golden_angle }
import ./rules/draft { Draft }
import ./rules/links { Link, StationId, Weight }
import ./rules/network { Hue, Network, Station }

pub type Part = (Affine, Hue)

// Makes a station for each part, and asks `weight` about each pair of them.
pub fn assemble(parts: [Part], weight: fn(Int, Int) -> Weight) -> Network {
  stations = parts.map(((shape, hue)) => {
    Station { frame: shape.to_frame() else panic("a pattern's frames must shrink"), hue }
  })

  var made = Network(0, stations[0])
  for id, station in stations { made.put(id, station) }
  for from in 0..parts.size {
    for to in 0..parts.size { made.set_weight(Link { from, to }, weight(from, to)) }
  }

  made
}

// Each slot's newcomer is a golden angle on from the last one's, round both the canvas and the
// color wheel, so that no two look alike. This is that angle in whole degrees.
const golden_degrees = 137

// A newcomer gets about 4% of each station's traffic. That's enough to show in its small frame, and
// leaves the rest of the painting much as it was.
const tickets_for_each_new_one = 25

// Adds a small station, and links it both ways to every other so that it paints at once.
pub fn add_newcomer(edit draft: Draft, id: StationId) {
  shape = Affine.square(direction(F32(id) * golden_angle) * 0.6, 0.25, angle: 0.4)
  frame = shape.to_frame() else panic("a quarter of the canvas shrinks it")
  usual_exits = draft.network.links.exits[draft.network.ids()[0]]
  draft.put(id, Station { frame, hue: (120 + id * golden_degrees) % 360 })
  for to in draft.network.ids() {
    draft.set_weight(Link { from: id, to }, max(usual_exits[to], 1))
  }

  for from in draft.network.ids() {
    weight = Int(links.ticket_count(draft.network.links.exits[from])) / tickets_for_each_new_one
    draft.set_weight(Link { from, to: id }, max(weight, 1))
  }
}

// Moves the frames so that they paint the same picture, but centered and filling the canvas. If
// that would take a frame out of bounds, they stay where they are.
pub fn fitted(network: Network) -> Network {
  (low, high) = sampled_extent(network)

  // The canvas is 2 across, and this leaves 1% of that spare at each edge.
  (middle, growth) = (low.mix(high, 0.5), 1.96 / (high - low).max_abs_component())
  var moved = network
  for id, slot in network.slots {
    station = slot else continue
    shape = Affine.from_frame(station.frame)
    center = (shape.apply(middle) - middle) * growth
    frame = Affine { ..shape, center }.to_frame() else return network
    moved.put(id, Station { ..station, frame })
  }

  moved
}

// Follows one position for a while, and returns two corners of the box that it painted in. That
// can miss a rare part, so anything that must have it all goes by `lasting.bounds`.
pub fn sampled_extent(network: Network) -> (Vec2, Vec2) {
  var dice = random.new(1), station = network.ids()[0], at = Vec2.zero()
  var low = at, high = at
  for hops in 0..6000 {
    station = network.links.next_station(station, u32.wrap(dice.next())) else station
    at = Affine.of_station(network, station).apply(at)

    // The token takes a while to find the picture.
    (low, high) = if hops < 100 { (at, at) } else { (low.min(at), high.max(at)) }
  }

  (low, high)
}
