// Where the lasting painting lies. Following tokens wouldn't tell, since they may take years to
// reach its rarest parts. So each station gets a hull, which grows until no link leads out of it.
import ./frame { Frame, unit }
import ./hull { Bounds, Spot, steps_per_unit }
import ./links { StationId, most_stations }
import ./network { Network }
import ./reach

// Whether a station has a part in the lasting painting.
pub fn paints(network: Network, id: StationId) -> Bool {
  not network.links.is_dead_end(id) and not reach.is_transient(network.links, id)
}

// A box round the lasting painting, if there is one. At each edge, it's at most about 1% of its
// shorter side too large, or 1% of what the closest zoom shows.
pub fn bounds(network: Network) -> Bounds? {
  hull.bounds_of(hulls_from(network, starts(network)).flat_map(corners => corners))
}

pub type Starts = [Spot; most_stations]

// For each station that paints, a spot in its part. Any route that's followed for long enough leads
// to one, and this takes the same link into each station every time.
pub fn starts(network: Network) -> Starts {
  // Finer steps keep the rounding from adding up.
  finer = 100
  routes = network.links.drawn().filter(link => paints(network, link.from))
  ways_in = network.ids().filter_map(to => routes.first_where(link => link.to == to))
  var spots = [Spot { x: 0, y: 0 }; most_stations]
  for _ in 0..500 {
    for link in ways_in {
      spots[link.to] = pass(frame_of(network, link.to), spots[link.from], steps_per_unit * finer)
    }
  }

  for edit spot in spots {
    spot = Spot { x: spot.x.floor_div(finer), y: spot.y.floor_div(finer) }
  }

  spots
}

// Where a frame puts a spot, rounded down.
fn pass(frame: Frame, at: Spot, steps: Int = steps_per_unit) -> Spot {
  (center, across, down) = (frame.center, frame.across, frame.down)
  Spot {
    x: (center.x * steps + across.x * at.x + down.x * at.y).floor_div(unit),
    y: (center.y * steps + across.y * at.x + down.y * at.y).floor_div(unit),
  }
}

fn frame_of(network: Network, id: StationId) -> Frame {
  network.slots[id]?.frame else panic("a link ends at a station")
}

// The corners of each station's hull.
type Hulls = List<List<Spot>>

// `grow` only has to be quick, since it's `find_stray` that says when the hulls are large enough.
fn hulls_from(network: Network, starts: Starts) -> Hulls {
  var hulls = List.filled(most_stations, List<Spot>())
  while find_stray(network, starts, hulls) is some((id, spot)) {
    grow(edit hulls, network, id, spot)
  }

  hulls
}

// A spot that should be in a station's hull and isn't. It's a start, or else it's next to where a
// link takes the corner of a hull.
fn find_stray(network: Network, starts: Starts, hulls: Hulls) -> (StationId, Spot)? {
  for from in 0..most_stations {
    if not paints(network, from) { continue }
    if not hull.covers(hulls[from], starts[from]) { return (from, starts[from]) }
    for to in 0..most_stations {
      if not network.links.joins(from, to) { continue }
      if stray_after(frame_of(network, to), hulls[from], hulls[to]) is some(spot) {
        return (to, spot)
      }
    }
  }

  none
}

fn stray_after(frame: Frame, from: [Spot], to: [Spot]) -> Spot? {
  for corner in from {
    for spot in hull.square(pass(frame, corner), 1) {
      if not hull.covers(to, spot) { return spot }
    }
  }

  none
}

// Adds a spot to a station's hull, and sends each new corner along the links, until none is new.
fn grow(edit hulls: Hulls, network: Network, station: StationId, spot: Spot) {
  var arrivals = List.filled(most_stations, List<Spot>())
  arrivals[station].push(spot)
  while arrivals.any(spots => not spots.is_empty()) {
    for from in 0..most_stations {
      new_corners = take_in(edit hulls[from], replace(edit arrivals[from], []))
      for to in 0..most_stations {
        if not network.links.joins(from, to) { continue }
        frame = frame_of(network, to)
        for corner in new_corners { arrivals[to].push(pass(frame, corner)) }
      }
    }
  }
}

// Returns the hull's new corners. Each spot gets some room round it, which keeps the corners few
// and brings the growing to an end. Later hops shrink that room by 4% or more, so it can only add
// up to 25 times as much.
fn take_in(edit corners: List<Spot>, spots: [Spot]) -> List<Spot> {
  strays = spots.filter(spot => not hull.covers(corners, spot))
  if strays.is_empty() { return [] }
  room = 1 + (hull.bounds_of(corners).map(box => min(box.width(), box.height())) else 0) / 4_000
  added = hull.around(strays, slack: room / 2).flat_map(spot => {
    hull.square(Spot { x: spot.x - room, y: spot.y - room }, 2 * room)
  })

  before = replace(edit corners, [])
  corners = hull.around(before + added)
  corners.filter(corner => not hull.covers(before, corner))
}
