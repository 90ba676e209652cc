// What's painted when tokens wait at a station that has no link out.
import shading { vec2 }
import test_tabs { BrowserTab, becomes_true, css, wait }
import ./browsing {
  address_of, brightness, look_after, paint_at, set_weights, traffic_at, triangle_without,
  visit_with_gpu,
}
import ./patterns
import ./traffic/chart { Chart }

with test_tabs

// The brightest of some places that are spread over C's frame in the triangle.
fn paint_in_c(tab: BrowserTab) -> Int {
  var most = 0
  for k in 0..36 {
    (x, y) = (-0.99 + F64(k % 6) * 0.19, 0.866 - F64(k / 6) * 0.17)
    most = max(most, brightness(paint_at(tab, x, y)))
  }

  most
}

// The same for C's small picture.
fn light_in_c(tab: BrowserTab) -> Int {
  chart = Chart(patterns.triangle())
  var most = 0
  for k in 0..25 {
    offset = vec2(F32(k % 5) - 2, F32(k / 5) - 2) * 0.2
    most = max(most, brightness(traffic_at(tab, chart.centers[2] + offset * chart.radius)))
  }

  most
}

fn wait_until_c_has_all(tab: BrowserTab) {
  expect becomes_true(30s, () => tab.texts(css(".count")) == ["0", "0", "100,000"])
}

test "a dead end's address paints nothing, until links out bring the triangle back" {
  set_time_limit(20m)
  tab = visit_with_gpu(address_of(triangle_without([(2, 0), (2, 1), (2, 2)])))
  wait_until_c_has_all(tab)
  look_after(tab, 0s)
  expect paint_in_c(tab) < 30 and light_in_c(tab) < 30

  set_weights(tab, "C", [1, 1, 1])
  look_after(tab, 1s)
  expect paint_in_c(tab) > 80 and light_in_c(tab) > 80
  expect brightness(paint_at(tab, 0.12, -0.653)) > 80
    and brightness(paint_at(tab, 0.745, 0.43)) > 80
  expect tab.is_visible("100,000 tokens")
}
