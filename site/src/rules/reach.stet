// Finds the stations that traffic will leave for good. Those are called transient.
import ./links { Link, Links, StationId, most_stations }

// Whether there's a route of exactly this many hops.
pub spec fn leads_in(drawn: Links, from: StationId, to: StationId, hops: Int) -> Bool {
  if hops <= 0 { return from == to }
  any last in 0..most_stations {
    drawn.joins(last, to) and leads_in(drawn, from, last, hops - 1)
  }
}

// A route may be of any length, and an Int inside a spec's record has no limit.
pub spec data RouteLength { hops: Int }

pub spec fn leads(drawn: Links, from: StationId, to: StationId) -> Bool {
  any length: RouteLength { length.hops >= 0 and leads_in(drawn, from, to, length.hops) }
}

// A station is transient if some route from it has no way back. Sooner or later, every token that
// visits it takes such a route.
pub fn is_transient(drawn: Links, station: StationId) -> Bool {
  claim result == (any end in 0..most_stations {
    leads(drawn, station, end) and not leads(drawn, end, station)
  })

  onward = reachable(drawn, station)
  for end in 0..most_stations {
    if onward[end] and not reachable(drawn, end)[station] { return true }
  }

  false
}

type StationSet = [Bool; most_stations]

spec fn size_of(set: StationSet) -> Int { set.count(is_inside => is_inside) }

fn reachable(drawn: Links, start: StationId) -> StationSet {
  claim every end in 0..most_stations { result[end] == leads(drawn, start, end) }

  var reached = [false; most_stations]
  reached[start] = true
  while link_out_of(drawn, reached) is some(link) {
    invariant every end in 0..most_stations { not reached[end] or leads(drawn, start, end) }
    decreases most_stations - size_of(reached)

    proof routes_extend(drawn, start, link.from, link.to)
    reached[link.to] = true
  }

  prove every length: RouteLength {
    every end in 0..most_stations { reached[end] or not leads_in(drawn, start, end, length.hops) }
  } by {
    routes_stay_inside(drawn, reached, start, length.hops)
  }

  reached
}

fn link_out_of(drawn: Links, inside: StationSet) -> Link? {
  claim (result is none) == is_closed(drawn, inside)
  claim if result is some(link) {
    inside[link.from] and not inside[link.to] and drawn.joins(link.from, link.to)
  }

  for from in 0..most_stations {
    for to in 0..most_stations {
      if inside[from] and not inside[to] and drawn.joins(from, to) { return Link { from, to } }
    }
  }

  none
}

spec fn is_closed(drawn: Links, inside: StationSet) -> Bool {
  every from in 0..most_stations {
    every to in 0..most_stations {
      if inside[from] and drawn.joins(from, to) { inside[to] }
    }
  }
}

proof fn leads_by(drawn: Links, start: StationId, end: StationId, length: RouteLength) {
  require length.hops >= 0 and leads_in(drawn, start, end, length.hops)
  claim leads(drawn, start, end)
}

proof fn routes_extend(drawn: Links, start: StationId, last: StationId, end: StationId) {
  require leads(drawn, start, last) and drawn.joins(last, end)
  claim leads(drawn, start, end)

  prove every length: RouteLength {
    if length.hops >= 0 and leads_in(drawn, start, last, length.hops) { leads(drawn, start, end) }
  } by {
    leads_by(drawn, start, end, RouteLength { hops: length.hops + 1 })
  }
}

proof fn routes_stay_inside(drawn: Links, inside: StationSet, start: StationId, hops: Int) {
  require inside[start] and is_closed(drawn, inside)
  claim every end in 0..most_stations { inside[end] or not leads_in(drawn, start, end, hops) }

  if hops > 0 { routes_stay_inside(drawn, inside, start, hops - 1) }
}

proof fn routes_join(drawn: Links, start: StationId, middle: StationId, hops: Int) {
  require leads(drawn, start, middle)
  claim every end in 0..most_stations {
    if leads_in(drawn, middle, end, hops) { leads(drawn, start, end) }
  }

  if hops <= 0 { return }
  routes_join(drawn, start, middle, hops - 1)
  prove every last in 0..most_stations {
    every end in 0..most_stations {
      if leads(drawn, start, last) and drawn.joins(last, end) { leads(drawn, start, end) }
    }
  } by {
    if leads(drawn, start, last) and drawn.joins(last, end) {
      routes_extend(drawn, start, last, end)
    }
  }
}

proof fn leads_on(drawn: Links, start: StationId, middle: StationId) {
  claim every end in 0..most_stations {
    if leads(drawn, start, middle) and leads(drawn, middle, end) { leads(drawn, start, end) }
  }

  if not leads(drawn, start, middle) { return }
  prove every length: RouteLength {
    every end in 0..most_stations {
      if leads_in(drawn, middle, end, length.hops) { leads(drawn, start, end) }
    }
  } by {
    routes_join(drawn, start, middle, length.hops)
  }
}

// Once a token has reached a station that isn't dimmed, it never enters one that is.
pub proof fn traffic_never_returns(drawn: Links, from: StationId, to: StationId) {
  require drawn.joins(from, to) and not is_transient(drawn, from)
  claim not is_transient(drawn, to)

  routes_extend(drawn, from, from, to)
  leads_on(drawn, from, to)
}

// Nor does a link take it from there to a dead end.
pub proof fn traffic_never_ends(drawn: Links, from: StationId, to: StationId) {
  require drawn.joins(from, to) and not is_transient(drawn, from)
  claim not drawn.is_dead_end(to)

  routes_extend(drawn, from, from, to)
  prove every length: RouteLength {
    if drawn.is_dead_end(to) { not leads_in(drawn, to, from, length.hops) }
  } by {
    dead_ends_lead_nowhere(drawn, to, length.hops)
  }
}

proof fn dead_ends_lead_nowhere(drawn: Links, start: StationId, hops: Int) {
  require drawn.is_dead_end(start)
  claim every end in 0..most_stations { end == start or not leads_in(drawn, start, end, hops) }

  if hops > 0 { dead_ends_lead_nowhere(drawn, start, hops - 1) }
}

// From any station, traffic can get to one that isn't dimmed. So they're never all dimmed.
pub proof fn traffic_has_somewhere_to_stay(drawn: Links, start: StationId) {
  claim any end in 0..most_stations { leads(drawn, start, end) and not is_transient(drawn, end) }
  decreases size_of(reachable(drawn, start))

  leads_by(drawn, start, start, RouteLength { hops: 0 })
  all: [StationId; most_stations] = [0, 1, 2, 3, 4, 5, 6, 7]
  next =
    all.first_where(end => leads(drawn, start, end) and not leads(drawn, end, start)) else return

  // `next` reaches fewer stations than `start` does, so this comes to an end.
  leads_on(drawn, start, next)
  traffic_has_somewhere_to_stay(drawn, next)
}
