// How a station's weights change when one of its links is split evenly, between the station that it
// led to and that station's twin.
import ./links { Exits, StationId, Weight, heaviest, most_stations }

// Weights that may be too heavy for a link.
type Wanted = [Size; most_stations]

// Whether the two together have the share of the traffic that the original had, and each other
// link has its own. A share is a weight divided by the sum of its station's.
pub spec fn keeps_shares(
  before: Exits,
  after: Exits,
  original: StationId,
  twin: StationId,
) -> Bool {
  every to in 0..most_stations {
    weight = if to == original { after[original] + after[twin] } else { after[to] }
    to == twin or weight * before.sum() == before[to] * after.sum()
  }
}

pub fn split(exits: Exits, original: StationId, twin: StationId) -> Exits {
  require exits[twin] == 0 and twin != original

  // The halves are equal, and no link is lost or gained.
  claim result[twin] == result[original]
  claim every to in 0..most_stations { to == twin or (result[to] > 0) == (exits[to] > 0) }

  // The shares are exact, unless an odd weight is split beside one that's too heavy to double.
  spec can_double = every to in 0..most_stations { to == original or 2 * exits[to] <= heaviest }
  claim if exits[original] % 2 == 0 or can_double { keeps_shares(exits, result, original, twin) }

  if exits[original] % 2 != 0 { return nearest(in_halves(exits, original, twin)) }
  var halved = exits
  halved[original] = exits[original] / 2
  halved[twin] = exits[original] / 2
  halved
}

// Whether splitting gave each link exactly the share of the traffic that it should have.
pub fn is_exact(before: Exits, after: Exits, original: StationId, twin: StationId) -> Bool {
  astray(after, in_halves(before, original, twin)) == 0
}

// The weights after an exact split, counted in halves so that they're whole numbers.
fn in_halves(exits: Exits, original: StationId, twin: StationId) -> Wanted {
  var halves: Wanted = [0; most_stations]
  for to in 0..most_stations {
    halves[to] = if to == original or to == twin { exits[original] } else { 2 * exits[to] }
  }

  halves
}

// Tries each scale that fits, and keeps the largest of those that send the least traffic astray.
// The largest isn't always the best: 122, 3, 3 is much nearer to 81, 2, 2 than to 99, 2, 2.
fn nearest(wanted: Wanted) -> Exits {
  most = wanted.max() else panic("there are eight")
  if most <= heaviest { return as_weights(wanted) }
  var best = scaled(wanted, heaviest, most)
  for top in reverse 1..heaviest {
    tried = scaled(wanted, top, most)
    if astray(tried, wanted) * best.sum() < astray(best, wanted) * tried.sum() { best = tried }
  }

  best
}

fn as_weights(wanted: Wanted) -> Exits {
  var exits: Exits = [0; most_stations]
  for to in 0..most_stations { exits[to] = wanted[to] }
  exits
}

// Scales the weights so that the `most` becomes `top`. However light a link is, it isn't lost.
fn scaled(wanted: Wanted, top: Weight, most: Size) -> Exits {
  var exits: Exits = [0; most_stations]
  for to in 0..most_stations {
    if wanted[to] > 0 { exits[to] = max((wanted[to] * top + most / 2) / most, 1) }
  }

  exits
}

// How far the links' shares are from those that are wanted, in all, times both sums of weights.
fn astray(exits: Exits, wanted: Wanted) -> Int {
  var total = 0
  for to in 0..most_stations {
    total += (exits[to] * wanted.sum() - wanted[to] * exits.sum()).abs()
  }

  total
}
