// Where the traffic ends up. That can take longer than anyone would wait, so it's worked out.
import ./rules/lasting
import ./rules/links { most_stations }
import ./rules/network { Network }

// The chance of getting from each station to each other.
type Chances = [[F64; most_stations]; most_stations]

// The slowest network needs under 800^7 hops to leak away, which is about 2^68.
const doublings = 80

// Each station's share of the tokens that go on painting, long after an even deal.
pub fn shares(network: Network) -> List<F64> {
  var chances = in_one_step(network)
  for _ in 0..doublings { chances = doubled(chances) }
  settled = List.filled_by(most_stations, to => {
    if lasting.paints(network, to) { network.ids().sum(from => chances[from][to]) } else { 0.0 }
  })

  total = settled.sum()
  if total == 0 { settled } else { settled.map(share => share / total) }
}

// Here a token stays where it is half the time. That changes no share, but tokens that go round a
// ring in step would otherwise never settle.
fn in_one_step(network: Network) -> Chances {
  var chances = [[0.0; most_stations]; most_stations]
  for from, exits in network.links.exits {
    tickets = F64(links.ticket_count(exits))
    for to, weight in exits {
      if weight > 0 { chances[from][to] = F64(weight) / tickets / 2 }
    }

    chances[from][from] += if tickets == 0 { 1.0 } else { 0.5 }
  }

  chances
}

// Each row is scaled back to a sum of 1, or its rounding would be doubled too.
fn doubled(chances: Chances) -> Chances {
  var twice = [[0.0; most_stations]; most_stations]
  for from in 0..most_stations {
    for via in 0..most_stations {
      for to in 0..most_stations { twice[from][to] += chances[from][via] * chances[via][to] }
    }

    total = twice[from].sum()
    for edit chance in twice[from] { chance /= total }
  }

  twice
}
