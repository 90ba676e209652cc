// The network that's being edited. The tokens only catch up with it once a frame, so it keeps the
// orders that will bring them there, however many edits are made meanwhile.
import ./links { Link, Links, StationId, Weight, most_stations }
import ./network { Network, Station, is_duplicate }

// What a change asks of the tokens, besides following the new links.
pub type Order =
  | deal(Network)
  | slow_start
  | evacuate(station: StationId, ways_out: Links, rest: Network)

// `start` is the network that the tokens last caught up with.
pub type Draft {
  pub readonly start: Network,
  pub readonly orders: List<Order>,
  pub readonly network: Network,
}
  // The orders leave no token in an empty slot.
  claim every id in 0..most_stations {
    if may_hold_tokens(@start, @orders, id) { @network.has(id) }
  }

// Whether a token could be in this slot after the orders, if it began at any station of `start`.
pub spec fn may_hold_tokens(start: Network, orders: [Order], id: StationId) -> Bool {
  last = orders.last() else return start.has(id)
  held_before = may_hold_tokens(start, orders[..orders.size - 1], id)
  match last {
    :deal(among) => among.has(id)
    :slow_start => held_before
    :evacuate(station, ways_out, _) => {
      is_emptied = id == station and any to in 0..most_stations { ways_out.joins(station, to) }
      ways_out.joins(station, id) or (held_before and not is_emptied)
    }
  }
}

// Starts a new run. The tokens are dealt afresh, so it doesn't matter where they were.
pub fn Draft.new(start: Network, chosen: Network, starts_slowly: Bool = false) -> Draft {
  claim result.start == start
    and result.network == chosen
    and result.orders.first() == :deal(chosen)

  var orders: List<Order> = [:deal(chosen)]
  if starts_slowly { orders.push(:slow_start) }
  Draft { start, orders, network: chosen }
}

// Goes to another version of the network, for Undo or Redo. If that adds or removes a station or a
// link, it starts a new run, since a station that has drained may have no link in.
pub fn Draft.restore(edit self, version: Network) {
  spec before = old @network
  spec keeps_stations = every id: StationId { version.has(id) == before.has(id) }
  spec keeps_links = every from in 0..most_stations {
    every to in 0..most_stations {
      version.links.joins(from, to) == before.links.joins(from, to)
    }
  }

  claim @start == old @start and @network == version
  claim if keeps_stations and keeps_links {
    @orders == old @orders
  } else {
    @orders == [:deal(version)]
  }

  if version.has_same_routes(@network) { @network = version } else { self = Draft(@start, version) }
}

pub fn Draft.put(edit self, id: StationId, station: Station) {
  claim @start == old @start and @orders == old @orders
  claim @network.slots[id] == station and @network.links == old @network.links

  @network.put(id, station)
}

pub fn Draft.set_weight(edit self, link: Link, weight: Weight) {
  claim @start == old @start and @orders == old @orders
  claim if @network.has(link.from) and @network.has(link.to) {
    @network.links.weight(link) == weight
  }

  @network.set_weight(link, weight)
}

// The twin starts with no tokens, and gets its share along the links.
pub fn Draft.duplicate(edit self, original: StationId) -> StationId? {
  claim @start == old @start and @orders == old @orders
  claim if result is some(twin) {
    is_duplicate(old @network, @network, original, twin)
  } else {
    @network == old @network
  }

  @network.duplicate(original)
}

// Returns false if the station has to stay.
pub fn Draft.remove(edit self, id: StationId) -> Bool {
  claim result == old @network.can_remove(id)
  claim if result {
    @start == old @start and not @network.has(id)
  } else {
    identical(self, old self)
  }

  // Its tokens are sent along the links that were drawn from it to the others, by their weights.
  claim if result {
    @orders.last() is some(:evacuate(station, ways_out, _))
      and station == id
      and @orders[..@orders.size - 1] == old @orders
      and every to in 0..most_stations {
        ways_out.exits[id][to] == (if to == id { 0 } else { (old @network).links.exits[id][to] })
      }
  }

  ways_out = @network.remove(id) else return false
  @orders.push(:evacuate(id, ways_out, @network))
  true
}

// Returns the draft for the tokens to catch up with, and goes on from there.
pub fn Draft.hand_over(edit self) -> Draft {
  claim identical(result, old self)
  claim @start == old @network and @network == old @network and @orders.is_empty()

  replace(edit self, Draft { start: @network, orders: [], network: @network })
}
