// What a network will paint once its traffic has settled.
import ./links { Links, StationId, most_stations }
import ./network { Network }
import ./reach

pub type Outlook = nothing | dots | picture

spec fn is_kept(network: Network, id: StationId) -> Bool {
  network.has(id) and not reach.is_transient(network.links, id)
}

// Only the stations that keep their traffic count, since the others paint for just a while.
pub fn Outlook.of(network: Network) -> Outlook {
  spec drawn = network.links
  claim (result == :nothing) == (every from in 0..most_stations {
    every to in 0..most_stations { not (is_kept(network, from) and drawn.joins(from, to)) }
  })

  claim (result == :picture) == (any from in 0..most_stations {
    is_kept(network, from) and any one in 0..most_stations {
      any other in 0..one { drawn.joins(from, one) and drawn.joins(from, other) }
    }
  })

  var outlook = Outlook.nothing
  for from in 0..most_stations {
    if reach.is_transient(network.links, from) { continue }
    if has_choice(network.links, from) { return :picture }
    if not network.links.is_dead_end(from) { outlook = :dots }
  }

  outlook
}

fn has_choice(drawn: Links, from: StationId) -> Bool {
  drawn.exits[from].count(weight => weight > 0) >= 2
}
