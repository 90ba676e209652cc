import shading { Vec2, vec2 }
import test_tabs { BrowserTab }
import ../browsing {
  address_of, brightness, far_triangle, look_after, network_in, stroke, traffic_at, visit_with_gpu,
}
import ../patterns

// ## On the page

// The lit places of a grid over a station's disc, as shares of its radius. It stays clear of the
// rim's glow.
fn lit_places(tab: BrowserTab, network: Network, id: StationId) -> List<Vec2> {
  chart = Chart(network)
  grid = List.filled_by(19 * 19, k => vec2(F32(k % 19 - 9), F32(k / 19 - 9)) / 10)
  grid.filter(at => {
    at.length() < 0.93 and brightness(traffic_at(tab, chart.centers[id] + at * chart.radius)) > 60
  })
}

// As a share of the disc's.
fn width_of(places: [Vec2]) -> F32 {
  across = places.map(at => at.x)
  ((across.max() else 0) - (across.min() else 0)) / 2
}

test "each disc shows a patch of a far painting, before and after Show all" with test_tabs {
  set_time_limit(20m)
  tab = visit_with_gpu(address_of(far_triangle()))
  look_after(tab, 2s)
  for id in 0..3 { expect width_of(lit_places(tab, far_triangle(), id)) >= 0.25 }
  tab.click("Show all")
  look_after(tab, 0s)
  for id in 0..3 { expect width_of(lit_places(tab, far_triangle(), id)) >= 0.25 }
}

// Whether there's a picture of some size, and next to none of it is at the edge of the disc.
fn is_whole(places: [Vec2]) -> Bool {
  places.size >= 10 and places.count(at => at.length() > 0.86) <= 2
}

test "the discs keep their parts of the fern as a frame is dragged and put back" with test_tabs {
  set_time_limit(20m)
  tab = visit_with_gpu(address_of(patterns.fern()))
  stroke(tab, "#easel", [vec2(-50, -60), vec2(-10, -60)])
  expect network_in(tab).slots[0]?.frame.center.x == 4376
  look_after(tab, 1700ms)
  for id in [0, 1, 3] { expect is_whole(lit_places(tab, patterns.fern(), id)) }
  tab.click("Undo")
  look_after(tab, 1700ms)
  for id in [0, 1, 3] { expect is_whole(lit_places(tab, patterns.fern(), id)) }
}

test "each of the triangle's discs shows a whole triangle, over half its width" with test_tabs {
  set_time_limit(20m)
  tab = visit_with_gpu(address_of(patterns.triangle()))
  look_after(tab, 1s)
  for id in 0..3 {
    places = lit_places(tab, patterns.triangle(), id)
    expect is_whole(places) and width_of(places) >= 0.5
    expect width_of(places.filter(at => at.y < -0.35)) < 0.2
  }
}
