import test_tabs { BrowserTab, css, wait }
import ./browsing { brightness, look_after, open_with_gpu, outlines, paint_at }

with test_tabs

test "the tour cuts the triangle's link and moves on, until the page is touched" {
  set_time_limit(5m)
  tab = open_with_gpu(is_touring: true)
  tab.set_frame_rate(1)
  wait(15s)
  expect tab.count(css(".weight")) == 9
  wait(14s)
  expect tab.count(css(".weight")) == 8
  wait(7s)
  expect tab.is_visible(Pattern.rosette.caption)

  tab.press("f")
  wait(20s)
  expect tab.is_visible(Pattern.rosette.caption) and not tab.is_checked("Tour")
  tab.click("Tour")
  wait(15s)
  expect tab.is_visible(Pattern.seahorse.caption)
}

test "the breeze blows the fern's tip across the paper" {
  set_time_limit(5m)
  tab = open_with_gpu(is_touring: true)
  look_after(tab, 2s)
  expect brightness(paint_at(tab, 0.33, -0.75)) < 45
  expect brightness(paint_at(tab, 0.5, -0.57)) > 100
}

// Makes a network of one's own, and leaves the tour running in a hidden tab, which draws no frames.
fn tour_after_edit(time: Duration) -> BrowserTab {
  tab = open_with_gpu()
  tab.click("Station B")
  tab.click("Remove")
  tab.click("Tour")
  tab.hide()
  wait(time)
  tab.set_frame_rate(1)
  tab.show()
  tab
}

// Undo has room for a thousand steps, and four hours is more patterns than that.
test "a network can be got back after four hours of the tour" {
  set_time_limit(20m)
  tab = tour_after_edit(4h)
  for _ in 0..2 { tab.click("Undo") }
  expect tab.texts(css(".name")) == ["A", "C", "D"]
}

test "however long the tour has run, Undo goes to its last pattern, and then to before it" {
  set_time_limit(20m)
  count = each(1..=5)
  tab = tour_after_edit(stay * count + 1s)
  shown = outlines(tab)
  if count > 1 {
    tab.click("Undo")
    expect outlines(tab) != shown
    expect tab.texts(css(".name")) != ["A", "C", "D"]
  }

  tab.click("Undo")
  expect tab.texts(css(".name")) == ["A", "C", "D"]
  tab.click("Undo")
  expect tab.is_visible(Pattern.fern.caption) and tab.is_disabled("Undo")
}
