import ../affine { Affine }
import ../assembly { Part, assemble }

fn fully_linked(count: Size) -> Network {
  part: Part = (Affine.square(Vec2.zero(), 0.5), 0)
  assemble(List.filled(count, part), (_, _) => 1)
}

test "every link runs from rim to rim, and stays on the chart" {
  network = fully_linked(each(1..9))
  chart = Chart(network)
  for link in network.links.drawn() {
    arc = chart.arc(link)
    expect ((arc.point(0) - chart.centers[link.from]).length() - chart.radius).abs() < 0.2
    expect ((arc.point(1) - chart.centers[link.to]).length() - chart.radius).abs() < 0.2
    for step in 0..=10 { expect arc.point(F32(step) / 10).max_abs_component() < 100 }
  }
}

test "every station and link can be pointed at" {
  network = fully_linked(each(1..9))
  chart = Chart(network)
  for id in network.ids() { expect chart.station_at(network, chart.centers[id]) == id }
  for link in network.links.drawn() {
    at = chart.arc(link).point(0.3)
    expect chart.link_at(network, at) == link and chart.station_at(network, at) is none
  }

  expect chart.link_at(network, vec2(99, 99)) is none
}

test "a quick swipe cuts a loop, even if one step goes in and out of it" {
  network = fully_linked(3)
  chart = Chart(network)
  (from, to) = (chart.loop_center(0) + vec2(-12, -8), chart.loop_center(0) + vec2(12, -8))
  expect chart.links_across(network, from, to) == [Link { from: 0, to: 0 }]
}
