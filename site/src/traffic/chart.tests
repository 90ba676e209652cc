import random
import ../affine { Affine }
import ../assembly { Part, assemble }

fn fully_linked(count: Size) -> Network {
  part: Part = (Affine.square(Vec2.zero(), 0.5), 0)
  assemble(List.filled(count, part), (_, _) => 1)
}

test "every link runs from rim to rim, and stays on the chart" {
  network = fully_linked(each(1..9))
  chart = Chart(network)
  for link in network.links.drawn() {
    arc = chart.arc(link)
    expect ((arc.point(0) - chart.centers[link.from]).length() - chart.radius).abs() < 0.2
    expect ((arc.point(1) - chart.centers[link.to]).length() - chart.radius).abs() < 0.2
    for step in 0..=10 { expect arc.point(F32(step) / 10).max_abs_component() < 100 }
  }
}

test "every station and link can be pointed at" {
  network = fully_linked(each(1..9))
  chart = Chart(network)
  for id in network.ids() { expect chart.station_at(network, chart.centers[id]) == id }
  for link in network.links.drawn() {
    at = chart.arc(link).point(0.3)
    expect chart.link_at(network, at) == link and chart.station_at(network, at) is none
  }

  expect chart.link_at(network, vec2(99, 99)) is none
}

test "a quick swipe cuts a loop, even if one step goes in and out of it" {
  network = fully_linked(3)
  chart = Chart(network)
  (from, to) = (chart.loop_center(0) + vec2(-12, -8), chart.loop_center(0) + vec2(12, -8))
  expect chart.links_across(network, from, to) == [Link { from: 0, to: 0 }]
}

// The same step, judged against a chain of short straight pieces along the arc.
fn meets_chain(arc: Arc, from: Vec2, to: Vec2) -> Bool {
  chain = List.filled_by(61, k => arc.point(F32(k) / 60))
  List.filled_by(60, k => k).any(k => {
    separates(from, to, chain[k], chain[k + 1]) and separates(chain[k], chain[k + 1], from, to)
  })
}

// Whether `one` and `other` are on opposite sides of the line through `a` and `b`.
fn separates(a: Vec2, b: Vec2, one: Vec2, other: Vec2) -> Bool {
  ((b - a).cross(one - a) < 0) != ((b - a).cross(other - a) < 0)
}

// A step that only grazes a link could go either way, so its neighbors have to agree about it.
test "a step of any length cuts exactly the links that it crosses" (seed: u32) {
  var dice = random.new(seed)
  network = fully_linked(dice.between(1, 8))
  chart = Chart(network)
  ends = List.filled_by(2, _ => vec2(F32(dice.float()), F32(dice.float())) * 200 - 100)
  cut = chart.links_across(network, ends[0], ends[1])
  for link in network.links.drawn() {
    nearby = [vec2(0.1, 0), vec2(-0.1, 0), vec2(0, 0.1), vec2(0, -0.1), vec2(0, 0)].map(nudge => {
      meets_chain(chart.arc(link), ends[0] + nudge, ends[1] + nudge)
    })

    expect nearby.has(cut.has(link))
  }
}
