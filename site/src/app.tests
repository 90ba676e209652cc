import shading { vec2 }
import test_tabs { open_tab }
import ./browsing { brightness, look_after, open_with_gpu, paint_at, traffic_at }
import ./patterns
import ./rules/links { Link }
import ./traffic/chart { Chart }

with test_tabs

test "the first screen has a fern, beside the traffic that paints it" {
  set_time_limit(3m)
  tab = open_with_gpu()
  look_after(tab, 4s)

  // The leaflets are teal on the left and gold on the right, on dark paper.
  (left, right) = (paint_at(tab, -0.3, 0.42), paint_at(tab, 0.36, 0.55))
  expect left.b > 100 and left.b > left.r + 40
  expect right.r > 100 and right.r > right.b + 40
  expect brightness(paint_at(tab, -0.6, -0.6)) < 30

  // A has a green rim, and a small frond inside it. Its loop is wide and busy.
  chart = Chart(patterns.fern())
  rim = traffic_at(tab, chart.centers[0] + vec2(0.8, -0.6) * chart.radius)
  expect rim.g > 150 and rim.g > rim.b + 50
  expect traffic_at(tab, chart.centers[0] + vec2(1.5, -5)).g > 100
  expect brightness(traffic_at(tab, chart.centers[0] + vec2(-9, -5))) < 30
  own_loop = chart.arc(Link { from: 0, to: 0 })
  expect traffic_at(tab, own_loop.point(0.5, aside: 1.5)).g > 100
  expect brightness(traffic_at(tab, own_loop.point(0.5, aside: 5))) < 50
}

test "bright beads stroll along a link" {
  set_time_limit(3m)
  tab = open_with_gpu()
  look_after(tab, 8s)

  // This link's threads are orange, and only a bead is nearly white.
  arc = Chart(patterns.fern()).arc(Link { from: 1, to: 0 })
  var bead_pixels = 0
  for step in 10..40 {
    for aside in -2..=2 {
      if traffic_at(tab, arc.point(F32(step) / 50, aside: F32(aside) * 2.5)).b > 150 {
        bead_pixels += 1
      }
    }
  }

  expect 1 <= bead_pixels <= 15
}

test "three stations paint a triangle of triangles, each corner in its station's color" {
  set_time_limit(3m)
  tab = open_with_gpu()
  tab.click("Triangle")
  look_after(tab, 5s)
  (top, right, left) =
    (paint_at(tab, 0.12, -0.653), paint_at(tab, 0.745, 0.43), paint_at(tab, -0.745, 0.43))
  expect top.r > 100 and top.g > top.b + 40
  expect right.r > 100 and right.b > right.g
  expect left.b > 100 and left.b > left.r + 40
  for (x, y) in [(0.0, 0.3), (0.0, -0.28), (0.5, 0.58)] {
    expect brightness(paint_at(tab, x, y)) < 45
  }
}

test "a browser without WebGPU is told so" {
  expect open_tab("/").is_visible("This page needs WebGPU.")
}
