import test_tabs { BrowserTab, css, open_tab }
import ../browsing {
  address_of, brightness, finger_at, look_after, open_triangle, open_with_gpu, outlines, paint_at,
  set_weights, slide_fingers, stroke,
}
import ../networks { split_triangle, triangle_without }

with test_tabs

test "dragging a frame moves its part of the painting" {
  set_time_limit(5m)
  tab = open_with_gpu()
  tab.click("Triangle")
  stroke(tab, "#easel", [vec2(0, -40), vec2(50, -40)])
  look_after(tab, 4s)

  // The top corner is now straight above the right one.
  expect brightness(paint_at(tab, 0.995, -0.652)) > 80
  expect brightness(paint_at(tab, 0.12, -0.653)) < 35
}

test "a frame can't be pulled out to the size of the canvas, and the page says why" {
  set_time_limit(2m)
  tab = open_triangle(choosing: "A")
  before = tab.bounding_box(css(".selected .edge"))
  tab.point_at(css("#easel"), 50, -43.3)
  tab.pointer_down()
  tab.point_at(css("#easel"), 112, -43.3)
  expect tab.is_visible("A station has to shrink what it's given, so its frame stops here.")
  after = tab.bounding_box(css(".selected .edge"))
  expect 1.9 < after.width / before.width < 1.93
}

test "the wheel zooms in on the place under it, and puts the frames away" {
  set_time_limit(5m)
  tab = open_with_gpu()
  tab.click("Triangle")
  expect tab.count(css(".frame")) == 3

  // This drags the top of the triangle to the middle, from an empty corner.
  stroke(tab, "#easel", [vec2(-100, -80), vec2(-100, 6.6)])
  for _ in 0..3 { tab.scroll_by(css("#easel"), 0, -300) }
  expect tab.count(css(".frame")) == 0

  // Without the zoom, the left edge would have turned from gold to blue by here.
  look_after(tab, 4s)
  edge = paint_at(tab, -0.545, 0.95)
  expect edge.r > 70 and edge.r > edge.b + 30
  expect brightness(paint_at(tab, 0.12, -0.653)) < 30
}

test "the frames can be hidden" {
  set_time_limit(2m)
  tab = open_tab("/")
  expect tab.texts(css(".letter text")).sorted() == ["A", "B", "C", "D"]
  tab.click("Frames")
  expect tab.count(css(".frame")) == 0
}

// Whether A's frame has this top left corner and width, in the units of the <svg>.
fn shows_first_frame(tab: BrowserTab, corner: Vec2, width: F32) -> Bool {
  (easel, box) = (tab.bounding_box(css("#easel")), outlines(tab)[0])
  scale = 230 / F32(min(easel.width, easel.height))
  offset = vec2(F32(box.x - easel.x - easel.width / 2), F32(box.y - easel.y - easel.height / 2))
  (offset * scale - corner).length() < 1 and (F32(box.width) * scale - width).abs() < 1
}

test "a pinch keeps the picture under both fingers, and moves no frame that they land on" {
  set_time_limit(2m)
  tab = open_triangle()
  expect shows_first_frame(tab, vec2(-50, -93.3), 100)

  // The fingers land on C and B, and end up half again as far apart.
  slide_fingers(tab, "#easel", [(vec2(-20, 40), vec2(-20, 50)), (vec2(20, 40), vec2(40, 50))])
  expect shows_first_frame(tab, vec2(-65, -150), 150)
  expect tab.attribute("Triangle", "aria-pressed") == "true"

  slide_fingers(tab, "#easel", [(vec2(-20, 50), vec2(-20, 40)), (vec2(40, 50), vec2(20, 40))])
  expect shows_first_frame(tab, vec2(-50, -93.3), 100)
}

test "a pinch goes on when the frames under it are put away, and leaves no finger behind" {
  set_time_limit(2m)
  tab = open_triangle()
  slide_fingers(tab, "#easel", [(vec2(-10, 40), vec2(-40, 40)), (vec2(10, 40), vec2(40, 40))])
  expect tab.count(css(".frame")) == 0
  slide_fingers(tab, "#easel", [(vec2(-40, 40), vec2(-10, 40)), (vec2(40, 40), vec2(10, 40))])
  expect shows_first_frame(tab, vec2(-50, -93.3), 100)

  // One finger drags a frame again.
  slide_fingers(tab, "#easel", [(vec2(0, -40), vec2(30, -40))])
  expect shows_first_frame(tab, vec2(-20, -93.3), 100)
  expect tab.attribute("Triangle", "aria-pressed") == "false"
}

test "a pinch stops zooming out at a quarter of the size" {
  set_time_limit(2m)
  tab = open_triangle()
  before = outlines(tab)[0].width
  slide_fingers(tab, "#easel", [(vec2(-100, 0), vec2(-10, 0)), (vec2(100, 0), vec2(10, 0))])
  expect 0.245 < outlines(tab)[0].width / before < 0.255
  expect tab.is_disabled("Zoom out")
}

test "a tap on the paper lets go of the chosen station, but an interrupted touch doesn't" {
  set_time_limit(2m)
  tab = open_triangle(choosing: "A")
  tab.finger_down(css("#easel"), -90, -60)
  tab.cancel_touch()
  expect tab.count(css(".frame.selected")) == 1
  slide_fingers(tab, "#easel", [finger_at(-90, -60)])
  expect tab.count(css(".frame.selected")) == 0
}

const all_wait = "Every token ends up waiting, so nothing is painted. Draw a link out."
const only_dots = "Tokens have no choice of route, so they paint only dots. Draw another link."

fn warning(tab: BrowserTab) -> Text { tab.texts(css(".bare")).join("") }

test "the painting says that it's empty, in whatever order a station's links are cut" {
  set_time_limit(2m)
  tab = open_triangle(choosing: "C")
  order = each("ABC", "ACB", "BAC", "BCA", "CAB", "CBA")
  for to in order.chars {
    expect warning(tab) != all_wait
    tab.type("Weight to {to}", "0")
    tab.press("enter")
  }

  expect warning(tab) == all_wait
  tab.reload()
  expect tab.is_visible(all_wait)
  set_weights(tab, "C", [1, 1, 1])
  expect warning(tab) == ""
}

test "the painting says that it has only dots, until a station that keeps traffic has a choice" {
  set_time_limit(2m)
  tab = open_triangle()
  set_weights(tab, "C", [0, 0, 1])
  expect warning(tab) == only_dots
  set_weights(tab, "C", [1, 0, 1])
  expect warning(tab) == ""
}

test "a ring paints only dots, even beside a dead end" {
  set_time_limit(2m)
  ring = triangle_without([(0, 0), (0, 2), (1, 1), (1, 2), (2, 0), (2, 1), (2, 2)])
  expect warning(open_tab(address_of(ring))) == only_dots
}

test "a dead end isn't warned of while other stations paint a picture" {
  set_time_limit(2m)
  tab = open_tab(address_of(split_triangle()))
  expect warning(tab) == ""
  set_weights(tab, "C", [0, 0, 0])
  expect warning(tab) == ""
}
