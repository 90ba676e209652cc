// Why duplicating a station changes neither the dimming nor the lasting painting. Each route of the
// new network stands for one of the old, which passes the original wherever that passes the twin.
import ./lasting { Route, Starts, is_lasting, paints, position_after }
import ./links { StationId, most_stations }
import ./network { Network, is_duplicate, source }
import ./reach { RouteLength, is_transient, leads, leads_in }

pub spec data Change { before: Network, after: Network, original: StationId, twin: StationId }

spec fn Change.is_duplication(self) -> Bool { is_duplicate(@before, @after, @original, @twin) }

spec fn Change.source(self, id: StationId) -> StationId { source(id, @original, @twin) }

// ## Dimming

// The twin is dimmed exactly if the original was, and each other station exactly if it was itself.
pub proof fn dimming_is_kept(change: Change, id: StationId) {
  require change.is_duplication()
  claim is_transient(change.after.links, id) == is_transient(change.before.links, change.source(id))

  // Dimming depends only on the routes from a station, and those back to it.
  prove every end in 0..most_stations {
    leads_alike(change, id, end) and leads_alike(change, end, id)
  } by {
    routes_are_alike(change, id, end)
  }
}

// Between the original and its twin, there's a route both ways or neither.
spec fn leads_alike(change: Change, from: StationId, to: StationId) -> Bool {
  (start, end) = (change.source(from), change.source(to))
  if start == end {
    leads(change.before.links, start, end)
      and leads(change.after.links, from, to) == leads(change.after.links, to, from)
  } else {
    leads(change.after.links, from, to) == leads(change.before.links, start, end)
  }
}

proof fn routes_are_alike(change: Change, from: StationId, to: StationId) {
  require change.is_duplication()
  claim leads_alike(change, from, to)

  (start, end) = (change.source(from), change.source(to))
  if from == to { return }
  prove every length: RouteLength {
    leads_in(change.after.links, from, to, length.hops)
        == (leads_in(change.before.links, start, end, length.hops) and length.hops > 0)
      and leads_in(change.after.links, to, from, length.hops)
        == (leads_in(change.before.links, end, start, length.hops) and length.hops > 0)
  } by {
    hops_are_alike(change, from, length.hops)
    hops_are_alike(change, to, length.hops)
  }
}

proof fn hops_are_alike(change: Change, from: StationId, hops: Int) {
  require change.is_duplication()
  claim every to in 0..most_stations {
    if hops > 0 {
      leads_in(change.after.links, from, to, hops)
        == leads_in(change.before.links, change.source(from), change.source(to), hops)
    }
  }

  if hops > 1 { hops_are_alike(change, from, hops - 1) }
}

// ## The lasting painting

// Whether the new network's route passes the same stations as the old one's, or their twins.
spec fn stands_for(change: Change, new_route: Route, old_route: Route) -> Bool {
  new_route.stops.size == old_route.stops.size and every k in 0..new_route.stops.size {
    change.source(new_route.stops[k]) == old_route.stops[k]
  }
}

// Nothing is added to the painting: a route paints only if the one that it stands for did, and it
// takes a position to the same place. Nor is anything lost, by `old_routes_remain`.
pub proof fn painting_is_kept(change: Change, starts: Starts, new_route: Route, old_route: Route) {
  require change.is_duplication() and stands_for(change, new_route, old_route)
  require starts[change.twin] == starts[change.original]
  claim is_lasting(change.after, new_route) == is_lasting(change.before, old_route)
  claim position_after(change.after, starts, new_route)
    == position_after(change.before, starts, old_route)
  decreases new_route.stops.size

  size = new_route.stops.size
  if size == 0 { return }
  dimming_is_kept(change, new_route.stops[0])
  painting_is_kept(
    change,
    starts,
    Route { stops: new_route.stops[..size - 1] },
    Route { stops: old_route.stops[..size - 1] },
  )
}

// Each route that painted is still there, and stands for itself.
pub proof fn old_routes_remain(change: Change, route: Route) {
  require change.is_duplication() and is_lasting(change.before, route)
  claim stands_for(change, route, route)
}
