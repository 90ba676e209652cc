import test_tabs { css, open_tab }
import ../browsing { brightness, look_after, open_with_gpu, paint_at, stroke }

with test_tabs

test "dragging a frame moves its part of the painting" {
  set_time_limit(5m)
  tab = open_with_gpu()
  tab.click("Triangle")
  stroke(tab, "#easel", [vec2(0, -40), vec2(50, -40)])
  look_after(tab, 4s)

  // The top corner is now straight above the right one.
  expect brightness(paint_at(tab, 0.995, -0.652)) > 80
  expect brightness(paint_at(tab, 0.12, -0.653)) < 35
}

test "a frame can't be pulled out to the size of the canvas, and the page says why" {
  set_time_limit(2m)
  tab = open_tab("/")
  tab.click("Triangle")
  tab.click("Station A")
  before = tab.bounding_box(css(".selected .edge"))
  tab.point_at(css("#easel"), 50, -43.3)
  tab.pointer_down()
  tab.point_at(css("#easel"), 112, -43.3)
  expect tab.is_visible("A station has to shrink what it's given, so its frame stops here.")
  after = tab.bounding_box(css(".selected .edge"))
  expect 1.9 < after.width / before.width < 1.93
}

test "the wheel zooms in on the place under it, and puts the frames away" {
  set_time_limit(5m)
  tab = open_with_gpu()
  tab.click("Triangle")
  expect tab.count(css(".frame")) == 3

  // This drags the top of the triangle to the middle, from an empty corner.
  stroke(tab, "#easel", [vec2(-100, -80), vec2(-100, 6.6)])
  for _ in 0..3 { tab.scroll_by(css("#easel"), 0, -300) }
  expect tab.count(css(".frame")) == 0

  // Without the zoom, the left edge would have turned from gold to blue by here.
  look_after(tab, 4s)
  edge = paint_at(tab, -0.545, 0.95)
  expect edge.r > 70 and edge.r > edge.b + 30
  expect brightness(paint_at(tab, 0.12, -0.653)) < 30
}

test "the frames can be hidden" {
  tab = open_tab("/")
  expect tab.texts(css(".frame text")).sorted() == ["A", "B", "C", "D"]
  tab.click("Frames")
  expect tab.count(css(".frame")) == 0
}
