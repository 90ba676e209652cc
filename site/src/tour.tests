import test_tabs { css, wait }
import ./browsing { brightness, look_after, open_with_gpu, paint_at }

with test_tabs

test "the tour cuts the triangle's link and moves on, until the page is touched" {
  set_time_limit(5m)
  tab = open_with_gpu(is_touring: true)
  tab.set_frame_rate(1)
  wait(15s)
  expect tab.count(css(".weight")) == 9
  wait(14s)
  expect tab.count(css(".weight")) == 8
  wait(7s)
  expect tab.is_visible(Pattern.rosette.caption)

  tab.press("f")
  wait(20s)
  expect tab.is_visible(Pattern.rosette.caption) and not tab.is_checked("Tour")
  tab.click("Tour")
  wait(15s)
  expect tab.is_visible(Pattern.seahorse.caption)
}

test "the breeze blows the fern's tip across the paper" {
  set_time_limit(5m)
  tab = open_with_gpu(is_touring: true)
  look_after(tab, 2s)
  expect brightness(paint_at(tab, 0.33, -0.75)) < 45
  expect brightness(paint_at(tab, 0.5, -0.57)) > 100
}
