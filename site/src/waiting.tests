// What's painted when tokens wait at a station that has no link out.
import shading { vec2 }
import test_tabs { BrowserTab, becomes_true, wait }
import ./browsing {
  address_of, brightness, counts, look_after, paint_at, set_weights, traffic_at, visit_with_gpu,
}
import ./networks { split_triangle, triangle_without }
import ./patterns
import ./traffic/chart { Chart }

with test_tabs

// The brightest of some places that are spread over C's frame in the triangle.
fn paint_in_c(tab: BrowserTab) -> Int {
  var most = 0
  for k in 0..36 {
    (x, y) = (-0.99 + F64(k % 6) * 0.19, 0.866 - F64(k / 6) * 0.17)
    most = max(most, brightness(paint_at(tab, x, y)))
  }

  most
}

// The same for C's small picture.
fn light_in_c(tab: BrowserTab) -> Int {
  chart = Chart(patterns.triangle())
  var most = 0
  for k in 0..25 {
    offset = vec2(F32(k % 5) - 2, F32(k / 5) - 2) * 0.2
    most = max(most, brightness(traffic_at(tab, chart.centers[2] + offset * chart.radius)))
  }

  most
}

fn wait_until_c_has_all(tab: BrowserTab) {
  expect becomes_true(30s, () => counts(tab) == [0, 0, 100_000])
}

test "a dead end's address paints nothing, until links out bring the triangle back" {
  set_time_limit(20m)
  tab = visit_with_gpu(address_of(triangle_without([(2, 0), (2, 1), (2, 2)])))
  wait_until_c_has_all(tab)
  look_after(tab, 0s)
  expect paint_in_c(tab) < 30 and light_in_c(tab) < 30

  tab.set_gpu_drawing(false)
  set_weights(tab, "C", [1, 1, 1])
  look_after(tab, 1s)
  expect paint_in_c(tab) > 80 and light_in_c(tab) > 80
  expect brightness(paint_at(tab, 0.12, -0.653)) > 80
    and brightness(paint_at(tab, 0.745, 0.43)) > 80
  expect tab.is_visible("100,000 tokens")
}

// Each way that every token can come to be waiting at C.
type Way = cut_links | undo | remove_next | cut_loop

// The film has a picture on it before the tokens begin to wait.
fn strand_tokens(way: Way) -> BrowserTab {
  tab = visit_with_gpu(address_of(patterns.triangle()))
  match way {
    :cut_links => {
      glance(tab)
      set_weights(tab, "C", [0, 0, 0])
    }

    :undo => {
      set_weights(tab, "C", [0, 0, 0])
      tab.click("Fern")
      glance(tab)
      tab.click("Undo")
    }

    :remove_next => {
      tab.click("Add a station")
      set_weights(tab, "C", [0, 0, 0, 1])
      glance(tab)
      tab.click("Station D")
      tab.click("Remove")
    }

    // A and B end up as a ring with no tokens, so the links alone don't show that nothing paints.
    :cut_loop => {
      set_weights(tab, "C", [0, 0, 1])
      wait_until_c_has_all(tab)
      for from in ["A", "B"] { set_weights(tab, from, [1, 1, 0]) }
      glance(tab)
      set_weights(tab, "C", [0, 0, 0])
    }
  }

  wait_until_c_has_all(tab)
  tab
}

fn glance(tab: BrowserTab) {
  tab.set_gpu_drawing(true)
  wait(100ms)
  tab.set_gpu_drawing(false)
}

fn saved_picture(tab: BrowserTab) -> List<u8> {
  tab.click("Save the picture")
  wait(100ms)
  tab.downloads().last()?.body else panic("there should be a download")
}

test "however the tokens came to be waiting, the painting fades to bare paper" {
  set_time_limit(40m)
  tab = strand_tokens(Way.all[each(0..Way.all.size)])

  // `look_after` would wipe the film, so this lets it fade.
  tab.set_gpu_drawing(true)
  wait(2s)
  expect light_in_c(tab) < 30
  picture = saved_picture(tab)

  // This station paints far outside the canvas.
  tab.visit("/?network=20000.20000.0.0.0.0.90.1.0.0.0.0.0.0.0_______")
  wait(200ms)
  is_blank = picture == saved_picture(tab)
  expect is_blank
}

test "a dead end's frame goes blank, and the other stations go on painting" {
  set_time_limit(20m)
  tab = visit_with_gpu(address_of(split_triangle()))
  look_after(tab, 0s)

  // C's loop paints only the triangle's corner.
  expect brightness(paint_at(tab, -1, 0.866)) > 80
  tab.set_gpu_drawing(false)
  set_weights(tab, "C", [0, 0, 0])
  tab.set_gpu_drawing(true)
  wait(1500ms)
  expect brightness(paint_at(tab, -1, 0.866)) < 30 and paint_in_c(tab) < 30
  expect brightness(paint_at(tab, 0.5, 0)) > 80
  expect counts(tab)[2] == 33_333 and tab.is_visible("100,000 tokens")
}

test "in slow motion, a new run shows the old picture at once, but not from a dead end" {
  set_time_limit(20m)
  tab = visit_with_gpu(address_of(triangle_without([(2, 0), (2, 1), (2, 2)])))
  tab.click("Triangle")
  wait(4s)
  tab.click("Slow motion")

  // The next hop isn't due for nearly three seconds.
  tab.click("Undo")
  look_after(tab, 0s)
  expect paint_in_c(tab) > 80 and light_in_c(tab) < 30
}
