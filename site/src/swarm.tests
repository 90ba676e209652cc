import ./assembly
import ./patterns { Pattern }
import ./rules/frame { Frame, Point }
import ./rules/links { Link }
import ./rules/trip { Trip }

fn after_hops(network: Network, hops: Int) -> Swarm {
  var swarm = Swarm(network)
  for _ in 0..hops { swarm.hop(network) }
  swarm
}

fn count_on(swarm: Swarm, from: StationId, to: StationId) -> Int {
  swarm.tokens.items().count(token => token.trip.from == from and token.trip.to == to)
}

fn count_near(swarm: Swarm, at: Vec2, radius: F32) -> Int {
  swarm.loads.items().count(load => (load.mark.at - at).length() < radius)
}

test "tokens are shared out in proportion to the weights" {
  var network = patterns.triangle()
  network.set_weight(Link { from: 0, to: 1 }, 3)
  network.set_weight(Link { from: 0, to: 2 }, 0)
  swarm = after_hops(network, 1)
  expect count_on(swarm, 0, 0) + count_on(swarm, 0, 1) == 33_334
  expect 24_700 < count_on(swarm, 0, 1) < 25_300
}

test "cutting a link removes a part at every scale" {
  var network = patterns.triangle()
  whole = after_hops(network, 12)
  network.set_weight(Link { from: 0, to: 1 }, 0)
  cut = after_hops(network, 12)

  // This is on the left edge of the triangle that the link painted. Each pass finds a smaller copy.
  var spot = vec2(0.327, 0.3), radius: F32 = 0.05
  for _ in 0..4 {
    expect count_near(whole, spot, radius) > 5
    expect count_near(cut, spot, radius) == 0
    (spot, radius) = (spot.mix(vec2(-1, 0.866), 0.5), radius / 2)
  }
}

test "a token's color comes mostly from its last station, and partly from the one before" {
  network = patterns.triangle()
  effects = effects_of(network)
  swarm = after_hops(network, 2)
  expect swarm.tokens.items().all(token => {
    expected = effects[token.trip.to].tint * 0.533 + effects[token.trip.from].tint * 0.249
    (swarm.load_of(token).mark.tint - expected).length() < 0.01
  })
}

test "a dead end collects every token, and doesn't move their marks again" {
  var network = patterns.triangle()
  for to in 0..3 { network.set_weight(Link { from: 2, to }, 0) }
  var swarm = after_hops(network, 40)
  marks = swarm.loads.items().map(load => load.mark)
  swarm.hop(network)
  expect count_on(swarm, 2, 2) == 100_000
  expect swarm.loads.items().map(load => load.mark) == marks
}

test "a token that's dealt to a dead end keeps its mark, and goes on from it once a link is drawn" {
  var network = patterns.triangle()
  var swarm = after_hops(network, 3)
  kept = swarm.loads.items()[2].mark
  for to in 0..3 { network.set_weight(Link { from: 2, to }, 0) }
  swarm.catch_up(Draft(patterns.triangle(), network))
  for _ in 0..3 {
    expect swarm.tokens.items()[2].is_stranded(network.links)
    expect swarm.loads.items()[2].mark == kept
    swarm.hop(network)
  }

  network.set_weight(Link { from: 2, to: 1 }, 1)
  swarm.hop(network)
  expect not swarm.tokens.items()[2].is_stranded(network.links)
  expect swarm.loads.items()[2].mark == effects_of(network)[1].apply(kept)
}

test "a removed station's tokens leave by its links, and no others move" {
  var network = patterns.triangle()
  var swarm = Swarm(network)
  network.set_weight(Link { from: 1, to: 0 }, 0)
  ways_out = network.remove(1) else panic("it has a way out")
  swarm.evacuate(1, ways_out, network)
  counts = [count_on(swarm, 0, 0), count_on(swarm, 1, 2), count_on(swarm, 2, 2)]
  expect counts == [33_334, 33_333, 33_333]
}

fn strollers_of(swarm: Swarm) -> List<(moves.TokenId, Trip, StationId, Progress, Load)> {
  swarm.tokens.items().filter(token => token.is_strolling).map(token => {
    (token.id, token.trip, token.came_by, token.progress, swarm.load_of(token))
  })
}

test "strollers keep to their link while the others hop, unless it's cut" {
  var network = patterns.triangle()
  var swarm = after_hops(network, 1)
  swarm.stroll(network.links, stroll_seconds)
  strollers = strollers_of(swarm)
  expect 200 < strollers.size < 280

  swarm.hop(network)
  expect strollers_of(swarm) == strollers

  network.set_weight(Link { from: 0, to: 1 }, 0)
  swarm.stroll(network.links, 0)
  swarm.hop(network)
  expect count_on(swarm, 0, 1) == 0
}

fn slot_counts(swarm: Swarm) -> List<Int> {
  var found = List.filled(most_stations, 0)
  for token in swarm.tokens.items() { found[token.trip.to] += 1 }
  found
}

// A page test can't do this, since each of its steps is followed by a frame.
test "when two stations are removed before the next frame, tokens pass from one through the other" {
  var draft = Draft(patterns.fern(), patterns.fern())
  var swarm = Swarm(draft.hand_over().network)

  // This leaves B with a link only to C, and C only to D.
  for (from, to) in [(1, 0), (1, 3), (2, 0), (2, 1)] { draft.set_weight(Link { from, to }, 0) }
  expect draft.remove(1) and draft.remove(2)

  // A newcomer in B's slot doesn't keep B's tokens.
  assembly.add_newcomer(edit draft, 1)
  swarm.catch_up(draft.hand_over())
  expect slot_counts(swarm) == [25_000, 0, 0, 75_000, 0, 0, 0, 0]
}

type FernStation = Int where 0 <= it < 4

test "tokens keep to the links, whichever stations go before the next frame" (
  cuts: List<(FernStation, FernStation)>,
  removals: [FernStation; 3],
) {
  set_time_limit(2m)
  var draft = Draft(patterns.fern(), patterns.fern())
  var swarm = Swarm(draft.hand_over().network)
  for (from, to) in cuts { draft.set_weight(Link { from, to }, 0) }

  // Where the tokens that were dealt to each station may be by now.
  var places: List<List<StationId>> = [[0], [1], [2], [3]]
  for gone in removals {
    onward = draft.network.ids().filter(to => to != gone and draft.network.links.joins(gone, to))
    if not draft.remove(gone) { continue }
    for edit possible in places {
      if possible.has(gone) { possible = possible.filter(id => id != gone) + onward }
    }
  }

  swarm.catch_up(draft.hand_over())
  for k, token in swarm.tokens.items()[..2_000] { expect places[k % 4].has(token.trip.to) }
}

test "a pattern can be opened and lose a station before the next frame" {
  var swarm = Swarm(patterns.fern())
  var draft = Draft(patterns.fern(), Pattern.dragon.network(), starts_slowly: true)
  expect draft.remove(0)
  swarm.catch_up(draft.hand_over())
  expect slot_counts(swarm) == [0, 100_000, 0, 0, 0, 0, 0, 0]
}

test "tokens are dealt evenly, and not into an empty slot" {
  var network = patterns.fern()
  _ = network.remove(0)
  expect slot_counts(Swarm(network)) == [0, 33_334, 33_333, 33_333, 0, 0, 0, 0]
}

test "a removed station's tokens pass through the next, and the others keep their marks" {
  var network = patterns.triangle()
  var swarm = Swarm(network)
  marks = swarm.loads.items().map(load => load.mark)
  swarm.evacuate(1, network.remove(1) else panic("it has a way out"), network)
  for k, token in swarm.tokens.items()[..30] {
    (before, after) = (marks[k].at, swarm.load_of(token).mark.at)
    corner = if token.trip.to == 0 { vec2(0, -0.866) } else { vec2(-1, 0.866) }
    expect (after - (if k % 3 == 1 { before.mix(corner, 0.5) } else { before })).length() < 1e-5
  }
}

fn lone_loop(center: Point, across: Point, down: Point) -> Network {
  frame = Frame.checked(center, across, down) else panic("it's within the limit")
  var network = Network(0, Station { frame, hue: 0 })
  network.set_weight(Link { from: 0, to: 0 }, 1)
  network
}

fn positions(swarm: Swarm) -> List<Vec2> { swarm.loads.items().map(load => load.mark.at) }

test "a skewed station at the limit brings the tokens' own positions closer" {
  // Its sides are only 70% long, but one diagonal is exactly 96%.
  network =
    lone_loop(Point { x: 0, y: 0 }, Point { x: -3_600, y: 6_000 }, Point { x: -6_000, y: 3_600 })
  (before, after) = (positions(after_hops(network, 0)), positions(after_hops(network, 1)))
  var most: F32 = 0
  for k in 1..before.size {
    most = max(most, (after[k] - after[k - 1]).length() / (before[k] - before[k - 1]).length())
  }

  expect 0.959 < most < 0.9601
}

test "positions settle, even if a station shrinks them least and shifts them most" {
  set_time_limit(2m)
  far = Point { x: 20_000, y: 20_000 }
  swarm = after_hops(lone_loop(far, Point { x: 9_600, y: 0 }, Point { x: 0, y: 9_600 }), 120)
  expect count_near(swarm, vec2(50, 50), 0.6) == 100_000
}

// Three small stations, of which any may have no link out.
fn with_dead_ends(is_dead_end: [Bool]) -> Network {
  parts = patterns.ring(3, Affine.square(vec2(0, -0.7), 0.1), 0)
  assembly.assemble(parts, (from, _) => if is_dead_end[from] { 0 } else { 1 })
}

test "a new run's picture soon owes nothing to the last, and lies in the new frames" {
  set_time_limit(2m)
  network = with_dead_ends([each(false, true), each(false, true), each(false, true)])

  // Both swarms take as many hops, so they roll the same numbers.
  pictures = [patterns.fern(), patterns.triangle()].map(earlier => {
    var swarm = after_hops(earlier, 2)
    swarm.catch_up(Draft(earlier, network))
    for _ in 0..4 { swarm.hop(network) }
    painters = swarm.tokens.items()[..300].filter(token => not token.is_stranded(network.links))
    painters.map(token => (token.trip.to, swarm.load_of(token).mark))
  })

  for k, (id, mark) in pictures[0] {
    other = pictures[1][k].1
    expect (mark.at - other.at).length() < 0.001 and (mark.tint - other.tint).length() < 0.001
    expect (mark.at - Affine.of_station(network, id).center).max_abs_component() < 0.101
  }
}
