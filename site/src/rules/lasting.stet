// Where the lasting painting lies. Following tokens wouldn't tell, since they may take years to
// reach its rarest parts. So each station gets a hull, which grows until no link leads out of it.
import ./frame { Frame, unit }
import ./hull { Bounds, Spot, Way, steps_per_unit }
import ./links { StationId, most_stations }
import ./network { Network }
import ./reach

// Whether a station has a part in the lasting painting.
pub fn paints(network: Network, id: StationId) -> Bool {
  not network.links.is_dead_end(id) and not reach.is_transient(network.links, id)
}

// A box round the lasting painting, if there is one. At each edge, it's at most about 1% of its
// shorter side too large, or 1% of what the closest zoom shows.
pub fn bounds(network: Network) -> Bounds? { bounds_from(network, starts(network)) }

// A token that sets out from one of these starts never leaves the box, whatever route it takes. Any
// other token on that route closes in on it, since every frame shrinks every distance.
fn bounds_from(network: Network, starts: Starts) -> Bounds? {
  claim every route: Route {
    if is_lasting(network, route) {
      result is some(box) and is_inside(box, position_after(network, starts, route))
    }
  }

  hulls = hulls_from(network, starts)
  box = box_round(hulls)
  prove every route: Route {
    if is_lasting(network, route) {
      box is some(found) and is_inside(found, position_after(network, starts, route))
    }
  } by {
    routes_stay_in_box(network, starts, hulls, box, route)
  }

  box
}

fn box_round(hulls: Hulls) -> Bounds? {
  claim every id in 0..most_stations {
    every corner in hulls[id] { result is some(box) and box.has(corner) }
  }

  var corners = List<Spot>()
  for id in 0..most_stations { corners.extend(hulls[id]) }
  hull.bounds_of(corners)
}

pub type Starts = [Spot; most_stations]

// For each station that paints, a spot in its part. Any route that's followed for long enough leads
// to one, and this takes the same link into each station every time.
pub fn starts(network: Network) -> Starts {
  // Finer steps keep the rounding from adding up.
  finer = 100
  routes = network.links.drawn().filter(link => paints(network, link.from))
  ways_in = network.ids().filter_map(to => routes.first_where(link => link.to == to))
  var spots = [Spot { x: 0, y: 0 }; most_stations]

  // Each round leaves at most 96% of the way to go, so these leave far less than a step.
  for _ in 0..500 {
    for link in ways_in {
      spots[link.to] = pass(frame_of(network, link.to), spots[link.from], steps_per_unit * finer)
    }
  }

  for edit spot in spots {
    spot = Spot { x: spot.x.floor_div(finer), y: spot.y.floor_div(finer) }
  }

  spots
}

// Where a frame puts a spot, rounded down.
fn pass(frame: Frame, at: Spot, steps: Int = steps_per_unit) -> Spot {
  (center, across, down) = (frame.center, frame.across, frame.down)
  Spot {
    x: (center.x * steps + across.x * at.x + down.x * at.y).floor_div(unit),
    y: (center.y * steps + across.y * at.x + down.y * at.y).floor_div(unit),
  }
}

fn frame_of(network: Network, id: StationId) -> Frame {
  network.slots[id]?.frame else panic("a link ends at a station")
}

// The corners of each station's hull.
type Hulls = [List<Spot>; most_stations]

// `grow` only has to be quick, since it's `find_stray` that says when the hulls are large enough.
fn hulls_from(network: Network, starts: Starts) -> Hulls {
  claim is_closed(network, starts, result)

  var hulls = [List<Spot>(); most_stations]
  while find_stray(network, starts, hulls) is some((id, spot)) {
    grow(edit hulls, network, id, spot)
  }

  hulls
}

// A spot that should be in a station's hull and isn't. It's a start, or else it's next to where a
// link takes the corner of a hull.
fn find_stray(network: Network, starts: Starts, hulls: Hulls) -> (StationId, Spot)? {
  claim if result is none { is_closed(network, starts, hulls) }

  for from in 0..most_stations {
    if not paints(network, from) { continue }
    if not hull.covers(hulls[from], starts[from]) { return (from, starts[from]) }
    for to in 0..most_stations {
      if not network.links.joins(from, to) { continue }
      if stray_after(frame_of(network, to), hulls[from], hulls[to]) is some(spot) {
        return (to, spot)
      }
    }
  }

  none
}

fn stray_after(frame: Frame, from: [Spot], to: [Spot]) -> Spot? {
  claim if result is none { leads_into(frame, from, to) }

  for corner in from {
    cell = hull.square(pass(frame, corner), 1)
    for spot in cell {
      if not hull.covers(to, spot) { return spot }
    }

    prove every way: Way { is_held(moved(frame, exactly(corner)), to, way) } by {
      cells_hold(moved(frame, exactly(corner)), cell[0], to, way)
    }
  }

  none
}

// Adds a spot to a station's hull, and sends each new corner along the links, until none is new.
fn grow(edit hulls: Hulls, network: Network, station: StationId, spot: Spot) {
  var arrivals = List.filled(most_stations, List<Spot>())
  arrivals[station].push(spot)
  while arrivals.any(spots => not spots.is_empty()) {
    for from in 0..most_stations {
      new_corners = take_in(edit hulls[from], replace(edit arrivals[from], []))
      for to in 0..most_stations {
        if not network.links.joins(from, to) { continue }
        frame = frame_of(network, to)
        for corner in new_corners { arrivals[to].push(pass(frame, corner)) }
      }
    }
  }
}

// Returns the hull's new corners. Each spot gets some room round it, which keeps the corners few
// and brings the growing to an end. Later hops shrink that room by 4% or more, so it can only add
// up to 25 times as much, which keeps it under 1% of the hull.
fn take_in(edit corners: List<Spot>, spots: [Spot]) -> List<Spot> {
  strays = spots.filter(spot => not hull.covers(corners, spot))
  if strays.is_empty() { return [] }
  room = 1 + (hull.bounds_of(corners).map(box => min(box.width(), box.height())) else 0) / 4_000
  added = hull.around(strays, slack: room / 2).flat_map(spot => {
    hull.square(Spot { x: spot.x - room, y: spot.y - room }, 2 * room)
  })

  before = replace(edit corners, [])
  corners = hull.around(before + added)
  corners.filter(corner => not hull.covers(before, corner))
}

// ## Why no token leaves the hulls

// The stations that a token passes, in order.
pub spec data Route { stops: [StationId] }

pub spec fn is_lasting(network: Network, route: Route) -> Bool {
  route.stops.size > 0
    and paints(network, route.stops[0])
    and every k in 1..route.stops.size { network.links.joins(route.stops[k - 1], route.stops[k]) }
}

// A position with no rounding, which is `x / parts` and `y / parts` steps from the middle.
pub spec data Position { x: Int, y: Int, parts: Int }

spec fn exactly(spot: Spot) -> Position { Position { x: spot.x, y: spot.y, parts: 1 } }

spec fn moved(frame: Frame, at: Position) -> Position {
  Position {
    x: frame.center.x * steps_per_unit * at.parts + frame.across.x * at.x + frame.down.x * at.y,
    y: frame.center.y * steps_per_unit * at.parts + frame.across.y * at.x + frame.down.y * at.y,
    parts: at.parts * unit,
  }
}

pub spec fn position_after(network: Network, starts: Starts, route: Route) -> Position {
  claim result.parts > 0
  decreases route.stops.size

  last = route.stops.last() else return Position { x: 0, y: 0, parts: 1 }
  station = network.slots[last] else return Position { x: 0, y: 0, parts: 1 }
  if route.stops.size == 1 { return exactly(starts[last]) }
  moved(station.frame, position_after(network, starts, Route {
    stops: route.stops[..route.stops.size - 1],
  }))
}

spec fn is_inside(box: Bounds, at: Position) -> Bool {
  box.low.x * at.parts <= at.x <= box.high.x * at.parts
    and box.low.y * at.parts <= at.y <= box.high.y * at.parts
}

spec fn is_behind(at: Position, corner: Spot, way: Way) -> Bool {
  way.x * at.x + way.y * at.y <= way.along(corner) * at.parts
}

spec fn is_held(at: Position, corners: [Spot], way: Way) -> Bool {
  any corner in corners { is_behind(at, corner, way) }
}

spec fn leads_into(frame: Frame, from: [Spot], to: [Spot]) -> Bool {
  every corner in from {
    every way: Way { is_held(moved(frame, exactly(corner)), to, way) }
  }
}

spec fn is_closed(network: Network, starts: Starts, hulls: Hulls) -> Bool {
  every from in 0..most_stations {
    if paints(network, from) {
      hull.surrounds(hulls[from], starts[from]) and every to in 0..most_stations {
        if network.links.joins(from, to) and network.slots[to] is some(station) {
          leads_into(station.frame, hulls[from], hulls[to])
        }
      }
    }
  }
}

// The direction that measures, before a frame, what `way` measures after it.
spec fn way_before(frame: Frame, way: Way) -> Way {
  Way {
    x: frame.across.x * way.x + frame.across.y * way.y,
    y: frame.down.x * way.x + frame.down.y * way.y,
  }
}

proof fn cells_hold(at: Position, low: Spot, corners: [Spot], way: Way) {
  require at.parts == unit
    and low.x * unit <= at.x <= (low.x + 1) * unit
    and low.y * unit <= at.y <= (low.y + 1) * unit
  require hull.reaches(corners, way, way.along(low) + max(way.x, 0) + max(way.y, 0))
  claim is_held(at, corners, way)
}

proof fn order_is_kept(frame: Frame, at: Position, corner: Spot, next: Spot, way: Way) {
  require at.parts > 0 and is_behind(at, corner, way_before(frame, way))
  require is_behind(moved(frame, exactly(corner)), next, way)
  claim is_behind(moved(frame, at), next, way)

  (before, after, image) = (way_before(frame, way), moved(frame, at), moved(frame, exactly(corner)))
  shift = (way.x * frame.center.x + way.y * frame.center.y) * steps_per_unit

  // Along `way`, each lands at its own distance along `before`, plus the same shift.
  prove way.x * after.x + way.y * after.y == shift * at.parts + before.x * at.x + before.y * at.y
  prove way.x * image.x + way.y * image.y == shift + before.along(corner)
  prove (shift + before.along(corner)) * at.parts <= way.along(next) * unit * at.parts
}

proof fn hops_stay_in_hulls(frame: Frame, from: [Spot], to: [Spot], at: Position, way: Way) {
  require at.parts > 0 and leads_into(frame, from, to) and is_held(at, from, way_before(frame, way))
  claim is_held(moved(frame, at), to, way)

  corner = from.first_where(it => is_behind(at, it, way_before(frame, way))) else return
  next = to.first_where(it => is_behind(moved(frame, exactly(corner)), it, way)) else return
  order_is_kept(frame, at, corner, next, way)
}

proof fn routes_stay_in_hulls(
  network: Network,
  starts: Starts,
  hulls: Hulls,
  route: Route,
  way: Way,
) {
  require is_closed(network, starts, hulls) and is_lasting(network, route)

  spec last = route.stops[route.stops.size - 1]
  claim is_held(position_after(network, starts, route), hulls[last], way)
  claim paints(network, last)

  decreases route.stops.size

  if route.stops.size == 1 { return }
  earlier = Route { stops: route.stops[..route.stops.size - 1] }
  from = route.stops[route.stops.size - 2]
  station = network.slots[last] else return
  routes_stay_in_hulls(network, starts, hulls, earlier, way_before(station.frame, way))
  hops_stay_in_hulls(
    station.frame,
    hulls[from],
    hulls[last],
    position_after(network, starts, earlier),
    way,
  )
  reach.traffic_never_returns(network.links, from, last)
  reach.traffic_never_ends(network.links, from, last)
}

proof fn routes_stay_in_box(
  network: Network,
  starts: Starts,
  hulls: Hulls,
  box: Bounds?,
  route: Route,
) {
  require is_closed(network, starts, hulls) and is_lasting(network, route)

  spec corners = hulls[route.stops[route.stops.size - 1]]

  require every corner in corners { box is some(found) and found.has(corner) }

  claim box is some(found) and is_inside(found, position_after(network, starts, route))

  routes_stay_in_hulls(network, starts, hulls, route, Way { x: 1, y: 0 })
  routes_stay_in_hulls(network, starts, hulls, route, Way { x: -1, y: 0 })
  routes_stay_in_hulls(network, starts, hulls, route, Way { x: 0, y: 1 })
  routes_stay_in_hulls(network, starts, hulls, route, Way { x: 0, y: -1 })
  if box is some(found) {
    held_is_inside(position_after(network, starts, route), corners, found)
  }
}

proof fn held_is_inside(at: Position, corners: [Spot], box: Bounds) {
  require at.parts > 0 and every corner in corners { box.has(corner) }
  require is_held(at, corners, Way { x: 1, y: 0 }) and is_held(at, corners, Way { x: -1, y: 0 })
  require is_held(at, corners, Way { x: 0, y: 1 }) and is_held(at, corners, Way { x: 0, y: -1 })
  claim is_inside(box, at)
}
