// All that a person can change: the stations, and the links between them.
import ./frame { Frame }
import ./links { Link, Links, StationId, Weight, most_stations }
import ./splitting

// An angle on the color wheel, in degrees.
pub type Hue = Int where 0 <= it < 360

pub data Station { frame: Frame, hue: Hue }

// A station keeps its slot for life, so tokens needn't be renumbered when another is removed.
pub type Network { pub readonly slots: [Station?; most_stations], pub readonly links: Links }
  claim any id in 0..most_stations { @slots[id] is not none }
  claim every from in 0..most_stations {
    every to in 0..most_stations {
      if @links.joins(from, to) { @slots[from] is not none and @slots[to] is not none }
    }
  }

pub fn Network.new(id: StationId, station: Station) -> Network {
  var slots: [Station?; most_stations] = [none; most_stations]
  slots[id] = station
  Network { slots, links: Links {} }
}

pub fn Network.has(self, id: StationId) -> Bool { @slots[id] is not none }

pub fn Network.ids(self) -> List<StationId> {
  claim every id in 0..most_stations { result.has(id) == @has(id) }
  claim every place in 1..result.size { result[place - 1] < result[place] }

  var found = List<StationId>()
  for id in 0..most_stations {
    if @has(id) { found.push(id) }
  }

  found
}

pub fn Network.dead_ends(self) -> List<StationId> { @ids().filter(id => @links.is_dead_end(id)) }

// Whether the two have the same stations and links, whatever their frames, colors and weights.
pub fn Network.has_same_routes(self, other: Network) -> Bool {
  for from in 0..most_stations {
    if @has(from) != other.has(from) { return false }
    for to in 0..most_stations {
      if @links.joins(from, to) != other.links.joins(from, to) { return false }
    }
  }

  true
}

pub fn Network.free_slot(self) -> StationId? { StationId.of(try @slots.find(none)) }

// Adds a station, or replaces the one in that slot.
pub fn Network.put(edit self, id: StationId, station: Station) {
  claim @links == old @links
  claim every other in 0..most_stations {
    @slots[other] == (if other == id { station } else { (old @slots)[other] })
  }

  @slots[id] = station
}

// Draws a link, or cuts it if the weight is 0. It does nothing unless both ends are stations.
pub fn Network.set_weight(edit self, link: Link, weight: Weight) {
  claim @slots == old @slots
  claim every other: Link {
    is_set = other == link and @has(link.from) and @has(link.to)
    @links.weight(other) == (if is_set { weight } else { (old @links).weight(other) })
  }

  if @has(link.from) and @has(link.to) { @links.exits[link.from][link.to] = weight }
}

// The station that `id` stands for: the original if it's the twin, and otherwise itself.
pub spec fn source(id: StationId, original: StationId, twin: StationId) -> StationId {
  if id == twin { original } else { id }
}

// Whether each station has the frame, color and routes of the one that it stands for.
pub spec fn is_duplicate(
  before: Network,
  after: Network,
  original: StationId,
  twin: StationId,
) -> Bool {
  before.has(original) and not before.has(twin) and every from in 0..most_stations {
    after.slots[from] == before.slots[source(from, original, twin)]
      and every to in 0..most_stations {
        after.links.joins(from, to)
          == before.links.joins(source(from, original, twin), source(to, original, twin))
      }
  }
}

// Adds a twin of a station, which has the same links out and half of each link in. Returns none if
// there's no such station, or no room.
pub fn Network.duplicate(edit self, original: StationId) -> StationId? {
  claim (result is none) == (not old @has(original) or every id: StationId { old @has(id) })
  claim if result is some(twin) {
    is_duplicate(old self, self, original, twin) and every id in 0..twin { old @has(id) }
  } else {
    identical(self, old self)
  }

  claim if result is some(twin) {
    @links.exits[twin] == @links.exits[original] and every from in 0..most_stations {
      from == twin
        or @links.exits[from] == splitting.split((old @links).exits[from], original, twin)
    }
  }

  station = try @slots[original]
  twin = try @free_slot()
  @slots[twin] = station
  @links = with_twin(@links, original, twin)
  twin
}

fn with_twin(drawn: Links, original: StationId, twin: StationId) -> Links {
  var shared = drawn
  for from in 0..most_stations {
    shared.exits[from] = splitting.split(drawn.exits[from], original, twin)
  }

  shared.exits[twin] = shared.exits[original]
  shared
}

// A station can only be removed if its tokens have a link to leave by.
pub fn Network.can_remove(self, id: StationId) -> Bool {
  claim result == (any to in 0..most_stations { to != id and @links.joins(id, to) })

  links.ticket_count(@links.exits[id]) > @links.exits[id][id]
}

// Returns the links by which the station's tokens must take one more hop, or none if it has to
// stay.
pub fn Network.remove(edit self, id: StationId) -> Links? {
  claim (result is none) == not old @can_remove(id)
  claim if result is none { identical(self, old self) } else { not @has(id) }
  claim every other in 0..most_stations { other == id or @slots[other] == (old @slots)[other] }
  claim every link: Link {
    link.from == id or link.to == id or @links.weight(link) == (old @links).weight(link)
  }

  // No token is stranded: there's a way out, and each is a drawn link to a station that remains.
  claim if result is some(ways_out) {
    any to in 0..most_stations { ways_out.joins(id, to) }
  }

  claim if result is some(ways_out) {
    every to in 0..most_stations {
      if ways_out.joins(id, to) { (old @links).joins(id, to) and @has(to) }
    }
  }

  claim if result is some(ways_out) {
    every to in 0..most_stations {
      to == id or ways_out.exits[id][to] == (old @links).exits[id][to]
    }
  }

  if not @can_remove(id) { return none }
  var ways_out = @links
  ways_out.exits[id][id] = 0
  @links = without_station(@links, id)
  @slots[id] = none
  ways_out
}

fn without_station(take drawn: Links, id: StationId) -> Links {
  for other in 0..most_stations {
    drawn.exits[id][other] = 0
    drawn.exits[other][id] = 0
  }

  drawn
}
