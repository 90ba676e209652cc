// The page as a whole: what it draws, and that it stands up to a lost GPU and to random use.
import shading { vec2 }
import test_tabs { BrowserTab, css, open_tab, wait }
import ./browsing {
  brightness, choose_a_to_b, counts, cut_in_triangle, expect_fern_is_painted, look_after,
  next_counts, open_with_gpu, paint_at, parts_painted, traffic_at, visit_with_gpu,
}
import ./patterns
import ./rules/links { Link }
import ./traffic/chart { Chart }

with test_tabs

test "the first screen has a fern, beside the traffic that paints it" {
  set_time_limit(20m)
  tab = open_with_gpu()
  look_after(tab, 200ms)
  expect_fern_is_painted(tab)

  // A has a green rim, and a small frond inside it. Its loop is wide and busy.
  chart = Chart(patterns.fern())
  rim = traffic_at(tab, chart.centers[0] + vec2(0.8, -0.6) * chart.radius)
  expect rim.g > 150 and rim.g > rim.b + 50
  expect traffic_at(tab, chart.centers[0] + vec2(1.5, -5)).g > 100
  expect brightness(traffic_at(tab, chart.centers[0] + vec2(-9, -5))) < 30
  own_loop = chart.arc(Link { from: 0, to: 0 })
  expect traffic_at(tab, own_loop.point(0.5, aside: 1.5)).g > 100
  expect brightness(traffic_at(tab, own_loop.point(0.5, aside: 5))) < 50
}

test "bright beads stroll along a link" {
  set_time_limit(20m)
  tab = open_with_gpu()
  look_after(tab, 2500ms)

  // This link's threads are orange, and only a bead is nearly white.
  arc = Chart(patterns.fern()).arc(Link { from: 1, to: 0 })
  var bead_pixels = 0
  for step in 10..40 {
    for aside in -2..=2 {
      if traffic_at(tab, arc.point(F32(step) / 50, aside: F32(aside) * 2.5)).b > 150 {
        bead_pixels += 1
      }
    }
  }

  expect 1 <= bead_pixels <= 15
}

test "three stations paint a triangle of triangles, each corner in its station's color" {
  set_time_limit(20m)
  tab = open_with_gpu()
  tab.click("Triangle")
  look_after(tab, 5s)
  (top, right, left) =
    (paint_at(tab, 0.12, -0.653), paint_at(tab, 0.745, 0.43), paint_at(tab, -0.745, 0.43))
  expect top.r > 100 and top.g > top.b + 40
  expect right.r > 100 and right.b > right.g
  expect left.b > 100 and left.b > left.r + 40
  for (x, y) in [(0.0, 0.3), (0.0, -0.28), (0.5, 0.58)] {
    expect brightness(paint_at(tab, x, y)) < 45
  }
}

test "the first pattern in README.md comes out as it says" {
  set_time_limit(20m)
  address = "/?network=0.-4330.5000.0.0.5000.85.1.1.1.0.0.0.0.0"
    + "_5000.4330.5000.0.0.5000.355.1.1.1.0.0.0.0.0"
    + "_-5000.4330.5000.0.0.5000.225.1.1.1.0.0.0.0.0_____"
  tab = visit_with_gpu(address)
  expect next_counts(tab).all(count => (count - 33_333).abs() < 1_000)
  choose_a_to_b(tab, patterns.triangle())
  expect tab.is_visible("Of the tokens that leave A, 1 in 3 go to B.")
  tab.click("Cut")
  look_after(tab, 2s)
  expect parts_painted(tab) == [false, false]
  for k, settled in [40_000, 20_000, 40_000] { expect (counts(tab)[k] - settled).abs() < 1_000 }
  expect tab.address() == address.replace(".85.1.1.1.", ".85.1.0.1.")
  tab.click("Undo")
  look_after(tab, 2s)
  expect parts_painted(tab) == [true, true]
}

test "a browser without WebGPU is told so" {
  set_time_limit(2m)
  expect open_tab("/").is_visible("This page needs WebGPU.")
}

test "a station that traffic leaves for good is dimmed, and its corner goes dark" {
  set_time_limit(20m)
  tab = open_with_gpu()
  tab.click("Triangle")
  cut_in_triangle(tab, 1, 0)
  expect tab.count(css(".name.dimmed")) == 0
  cut_in_triangle(tab, 2, 0)
  expect tab.texts(css(".name.dimmed")) == ["A"]
  expect tab.is_visible("Traffic will leave A for good.")

  look_after(tab, 4s)
  chart = Chart(patterns.triangle())
  rims = [0, 1].map(
    id => brightness(traffic_at(tab, chart.centers[id] + vec2(0.96, -0.28) * chart.radius))
  )
  expect 45 < rims[0] < 100 and rims[1] > 150
  expect brightness(paint_at(tab, 0.12, -0.653)) < 30

  // With no traffic to hide it, a link's arrowhead shows at its end, and not at its start.
  arc = chart.arc(Link { from: 0, to: 1 })
  inset = 2.7 / arc.length()
  expect brightness(traffic_at(tab, arc.point(1 - inset, aside: 0.6))) > 70
  expect brightness(traffic_at(tab, arc.point(inset, aside: 0.6))) < 55
}

test "a station is dimmed while it still has tokens" {
  set_time_limit(20m)
  tab = open_with_gpu()
  tab.click("Migration")
  look_after(tab, 3s)

  // This is on the base of the small triangle in A, which has about a fifth of the tokens.
  chart = Chart(patterns.Pattern.migration.network())
  expect 30 < brightness(traffic_at(tab, chart.centers[0] + vec2(0.37, 0.62) * chart.radius)) < 115
}

test "a picture that has been still for a while gives way to a change at once" {
  set_time_limit(20m)
  tab = open_with_gpu()
  tab.click("Triangle")
  look_after(tab, 5s)
  expect parts_painted(tab) == [true, true]
  cut_in_triangle(tab, 0, 1)
  wait(400ms)
  expect parts_painted(tab) == [false, false]
}

// The picture in a station is grainy, so this is the mean of several pixels.
fn light_inside_first_station(tab: BrowserTab) -> Int {
  center = Chart(patterns.triangle()).centers[0]
  List.filled_by(10, k => brightness(traffic_at(tab, center + vec2(1.5, F32(k - 6))))).sum() / 10
}

test "in slow motion, one hop makes three copies of what was on the canvas" {
  set_time_limit(20m)
  tab = open_with_gpu()
  wait(500ms)
  tab.click("Slow motion")
  tab.click("Triangle")

  // Halfway through the hop, all the tokens are on the links.
  look_after(tab, 1200ms)
  expect light_inside_first_station(tab) < 50
  expect brightness(paint_at(tab, 0.68, 0.708)) < 40

  // The fern's gold leaflet is now in each frame, at half its size.
  look_after(tab, 1300ms)
  expect light_inside_first_station(tab) > 80
  for (x, y) in [(0.18, -0.158), (0.68, 0.708), (-0.32, 0.708)] {
    expect brightness(paint_at(tab, x, y)) > 80
  }
}

test "on a phone, the traffic is above the painting, and the controls don't overlap" {
  set_time_limit(2m)
  tab = open_tab("/")
  tab.resize(390, 800)
  (traffic, painting) = (tab.bounding_box(css("#traffic")), tab.bounding_box(css("#painting")))
  expect traffic.y + traffic.height < painting.y and painting.width == 390
  expect not tab.bounding_box(css(".switches")).overlaps(tab.bounding_box("Zoom in"))
  expect not tab.overflows_horizontally(css("html"))
}

test "after the GPU is lost, the same network is painted by all the tokens" {
  set_time_limit(20m)
  tab = open_with_gpu()
  tab.click("Triangle")
  wait(500ms)
  tab.lose_gpu(missing_for: 1s)
  tab.click("Station A")
  tab.click("Remove")
  look_after(tab, 4s)
  expect tab.is_visible("100,000 tokens")

  // Two stations paint only the line between their corners.
  expect brightness(paint_at(tab, 0.3, 0.866)) > 80
  expect brightness(paint_at(tab, 0.12, -0.653)) < 30
}

test "random clicks, keys and reloads don't break the page" {
  set_time_limit(20m)
  open_tab("/").run_random_steps(80)
}
