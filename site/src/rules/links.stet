// The links between stations, and how their weights share out the traffic.

pub const most_stations = 8
pub const heaviest = 99

pub type StationId = Int where 0 <= it < most_stations

// A link whose weight is 0 isn't drawn.
pub type Weight = Int where 0 <= it <= heaviest

// The weights of the links out of one station, by the station that each leads to.
pub type Exits = [Weight; most_stations]

pub data Link { from: StationId, to: StationId }
pub data Links { exits: [Exits; most_stations] = [[0; most_stations]; most_stations] }

pub fn Links.weight(self, link: Link) -> Weight { @exits[link.from][link.to] }

pub fn Links.joins(self, from: StationId, to: StationId) -> Bool { @exits[from][to] > 0 }

// Whether no link leads out of this station, not even a loop.
pub fn Links.is_dead_end(self, id: StationId) -> Bool {
  claim result == (every to in 0..most_stations { not @joins(id, to) })

  ticket_count(@exits[id]) == 0
}

// These are the links that the page shows, so none that tokens take may be missing.
pub fn Links.drawn(self) -> List<Link> {
  claim every link: Link { result.has(link) == (@weight(link) > 0) }

  var found = List<Link>()
  for from in 0..most_stations {
    for to in 0..most_stations {
      if @joins(from, to) { found.push(Link { from, to }) }
    }
  }

  found
}

// Where a token goes from a station, by a random `roll`. It's none only at a dead end.
pub fn Links.next_station(self, from: StationId, roll: u32) -> StationId? {
  claim (result is none) == @is_dead_end(from)
  claim if result is some(to) {
    @joins(from, to) and exit_for(@exits[from], roll % @exits[from].sum()) == to
  }

  // As an argument this would be divided as an Int, which a GPU can only do slowly.
  ticket: u32 = roll % max(ticket_count(@exits[from]), 1)
  exit_for(@exits[from], ticket)
}

// A station has a ticket for each unit of weight that leaves it.
pub fn ticket_count(exits: Exits) -> u32 {
  claim result == exits.sum()

  var count: u32 = 0
  for to in 0..most_stations { count += u32(exits[to]) }
  count
}

// Where the holder of a ticket goes. It's none only for a ticket that the station doesn't have.
pub fn exit_for(exits: Exits, ticket: Int) -> StationId? {
  require ticket >= 0
  claim (result is none) == (ticket >= exits.sum())
  claim every to in 0..most_stations {
    (result == to) == (exits[..to].sum() <= ticket < exits[..to].sum() + exits[to])
  }

  var handed_out = 0
  for to in 0..most_stations {
    handed_out += exits[to]
    if ticket < handed_out { return to }
  }

  none
}

// How many of a station's first `count` tickets lead to `to`.
spec fn tickets_to(exits: Exits, to: StationId, count: Size) -> Int {
  if count == 0 { return 0 }
  tickets_to(exits, to, count - 1) + (if exit_for(exits, count - 1) == to { 1 } else { 0 })
}

pub proof fn each_link_gets_its_weight_in_tickets(exits: Exits, to: StationId) {
  claim tickets_to(exits, to, ticket_count(exits)) == exits[to]

  prove every count in 0..exits.sum() + 1 {
    tickets_to(exits, to, count) == max(0, min(count - exits[..to].sum(), exits[to]))
  }
}
