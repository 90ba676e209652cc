import random
import shading { Vec2, vec2 }
import test_tabs { BrowserTab }
import ../assembly { Part, assemble }
import ../browsing {
  address_of, brightness, look_after, network_in, stroke, traffic_at, visit_with_gpu,
}
import ../networks { far_triangle }
import ../patterns { Pattern }
import ../rules/lasting
import ../rules/links { Weight }

// ## Against a slow model

// Deals some tokens evenly, lets them settle, and returns what each station then stamps.
fn model_stamps(network: Network) -> List<List<Vec2>> {
  var dice = random.new(7), stamps = List.filled(most_stations, List<Vec2>())
  ids = network.ids()
  shapes = List.filled_by(most_stations, id => Affine.of_station(network, id))
  for token in 0..2_000 {
    var station = ids[token % ids.size], at = Vec2.zero()
    for hop in 0..700 {
      exits = network.links.exits[station]
      station = links.exit_for(exits, dice.below(max(exits.sum(), 1))) else break
      at = shapes[station].apply(at)
      if hop >= 500 and hop % 7 == 0 { stamps[station].push(at) }
    }
  }

  stamps
}

// How far the places reach across or down, leaving out a hundredth at each end.
fn spread_of(places: [Vec2]) -> F32 {
  spare = places.size / 100
  ranges = [places.map(at => at.x), places.map(at => at.y)].map(lengths => {
    sorted = lengths.sorted_by(length => (length * 1e7).to_int_clamped(-1 << 40, 1 << 40))
    sorted[sorted.size - 1 - spare] - sorted[spare]
  })

  max(ranges[0], ranges[1])
}

// Whether nearly all the stamps are in one spot, which is half of a frame's finest step across.
fn is_dot(stamps: [Vec2]) -> Bool {
  stamps[..50].any(spot => {
    stamps.count(at => (at - spot).length() < 0.000_025) * 100 >= stamps.size * 95
  })
}

// A stamp begins to fade at 0.95 of the disc's radius.
fn expect_discs_show_their_parts(network: Network) {
  fitted = portholes.fit(network)
  for id, stamps in model_stamps(network) {
    // With fewer stamps than this, the model can't tell 95% from a little more.
    if stamps.size < 1_000 or not lasting.paints(network, id) { continue }
    miniature = Miniature(network, id, fitted[id])
    places = stamps.map(at => (at - miniature.center) * miniature.zoom)
    expect places.count(at => at.length() <= 0.95) * 100 >= stamps.size * 95
    expect is_dot(stamps) or spread_of(places) >= 0.5
  }
}

// The frames are of any shape and place, from specks to those that barely shrink. Some links are
// missing, and some are rare.
fn any_network(seed: Int) -> Network {
  var dice = random.new(u32(seed))
  reach = [0.001, 0.5, 2][dice.below(3)]
  parts: List<Part> = List.filled_by(1 + dice.below(most_stations), _ => {
    center = (vec2(F32(dice.float()), F32(dice.float())) * 2 - 1) * F32(reach)
    size = [0.01, 0.3, 0.6, 0.9, 0.959][dice.below(5)]
    square = Affine.square(center, F32(size), angle: F32(dice.float() * dice.float() * 7))
    (Affine { ..square, down: square.down * F32([1, 1, -1, 0.3, 0][dice.below(5)]) }, 0)
  })

  weights: [Weight; _] = [0, 0, 1, 1, 5, 20, 99]
  assemble(parts, (_, _) => weights[dice.below(weights.size)])
}

test "in any network, a disc holds 95% of its station's stamps, over a quarter of its width" {
  set_time_limit(10m)
  expect_discs_show_their_parts(any_network(each(0..100)))
}

test "so do the discs of the patterns, and of a far painting" {
  set_time_limit(5m)
  networks = Pattern.all.map(pattern => pattern.network()) + [far_triangle()]
  expect_discs_show_their_parts(networks[each(0..networks.size)])
}

// ## On the page

// The lit places of a grid over a station's disc, as shares of its radius. It stays clear of the
// rim's glow.
fn lit_places(tab: BrowserTab, network: Network, id: StationId) -> List<Vec2> {
  chart = Chart(network)
  grid = List.filled_by(19 * 19, k => vec2(F32(k % 19 - 9), F32(k / 19 - 9)) / 10)
  grid.filter(at => {
    at.length() < 0.93 and brightness(traffic_at(tab, chart.centers[id] + at * chart.radius)) > 60
  })
}

// As a share of the disc's.
fn width_of(places: [Vec2]) -> F32 {
  across = places.map(at => at.x)
  ((across.max() else 0) - (across.min() else 0)) / 2
}

test "each disc shows a patch of a far painting, before and after Show all" with test_tabs {
  set_time_limit(20m)
  tab = visit_with_gpu(address_of(far_triangle()))
  look_after(tab, 2s)
  for id in 0..3 { expect width_of(lit_places(tab, far_triangle(), id)) >= 0.25 }
  tab.click("Show all")
  look_after(tab, 0s)
  for id in 0..3 { expect width_of(lit_places(tab, far_triangle(), id)) >= 0.25 }
}

// Whether there's a picture of some size, and next to none of it is at the edge of the disc.
fn is_whole(places: [Vec2]) -> Bool {
  places.size >= 10 and places.count(at => at.length() > 0.86) <= 2
}

test "the discs keep their parts of the fern as a frame is dragged and put back" with test_tabs {
  set_time_limit(20m)
  tab = visit_with_gpu(address_of(patterns.fern()))
  stroke(tab, "#easel", [vec2(-50, -60), vec2(-10, -60)])
  expect network_in(tab).slots[0]?.frame.center.x == 4376
  look_after(tab, 1700ms)
  for id in [0, 1, 3] { expect is_whole(lit_places(tab, patterns.fern(), id)) }
  tab.click("Undo")
  look_after(tab, 1700ms)
  for id in [0, 1, 3] { expect is_whole(lit_places(tab, patterns.fern(), id)) }
}

test "each of the triangle's discs shows a whole triangle, over half its width" with test_tabs {
  set_time_limit(20m)
  tab = visit_with_gpu(address_of(patterns.triangle()))
  look_after(tab, 1s)
  for id in 0..3 {
    places = lit_places(tab, patterns.triangle(), id)
    expect is_whole(places) and width_of(places) >= 0.5
    expect width_of(places.filter(at => at.y < -0.35)) < 0.2
  }
}
