import test_tabs { BoundingBox, BrowserTab, css, open_tab, wait }
import ../affine { Affine }
import ../browsing {
  address_of, brightness, covers, finger_at, is_inside, look_after, open_at, outlines, paint_at,
  slide_fingers, stroke, visit_with_gpu,
}
import ../networks { far_triangle, triangle_without }
import ../patterns { Pattern }
import ../rules/links { Link }
import ../rules/network { Network, Station }

with test_tabs

// Works out the view from where the largest frame is drawn.
fn sight_in(tab: BrowserTab, network: Network) -> Viewport {
  shapes = network.ids().map(id => Affine.of_station(network, id)).sorted_by(it => -it.area())
  points = tab.attribute(css(".frame:first-of-type .edge"), "points") else panic("it has corners")
  numbers = points.replace(",", " ").words().list().map(word => F32(word.to_float() else 0))
  (first, opposite) = (vec2(numbers[0], numbers[1]), vec2(numbers[4], numbers[5]))
  scale = (opposite - first).length() / (2 * (shapes[0].across + shapes[0].down).length())
  Viewport { center: shapes[0].center - first.mix(opposite, 0.5) / scale, reach: 115 / scale }
}

fn is_about(seen: Viewport, x: F32, y: F32, reach: F32) -> Bool {
  (seen.center - vec2(x, y)).length() < 0.01 * reach and (seen.reach / reach - 1).abs() < 0.001
}

// Where a box on the canvas is in the window.
fn on_screen(tab: BrowserTab, seen: Viewport, low: Vec2, high: Vec2) -> BoundingBox {
  pane = tab.bounding_box(css("#painting"))
  scale = F32(min(pane.width, pane.height)) / 2 / seen.reach
  (corner, size) = ((low - seen.center) * scale, (high - low) * scale)
  BoundingBox {
    x: pane.x + pane.width / 2 + corner.x,
    y: pane.y + pane.height / 2 + corner.y,
    width: size.x,
    height: size.y,
  }
}

fn is_in_sight(tab: BrowserTab, box: BoundingBox) -> Bool {
  is_inside(box, tab.bounding_box(css("#painting")))
    and not covers(tab).any(cover => cover.overlaps(box))
}

fn raised_fern() -> Network {
  var network = Pattern.fern.network()
  station = network.slots[0] else panic("the fern has an A")
  shape = Affine.from_frame(station.frame)
  frame =
    Affine { ..shape, center: shape.center - vec2(0, 0.2) }.to_frame() else panic("it shrinks")
  network.put(0, Station { ..station, frame })
  network
}

test "edits leave the view still, and Show all then finds the fern's tip, its frames and knobs" {
  set_time_limit(5m)
  (width, height) = each((1280, 760), (390, 760))
  tab = open_at(Pattern.fern.network(), width, height)
  tab.click("Station A")
  for _ in 0..10 { tab.press("up") }
  expect is_about(sight_in(tab, raised_fern()), 0, 0, 1.15)

  // The tip is the point that A leaves where it is, and the foot of the stalk is C's.
  (tip, foot) = (vec2(0.83, -2.173), vec2(0, 0.94))
  expect not is_in_sight(tab, on_screen(tab, whole_canvas, tip, tip))
  tab.click("Show all")
  seen = sight_in(tab, raised_fern())
  expect [tip, foot].all(at => is_in_sight(tab, on_screen(tab, seen, at, at)))
  parts = tab.bounding_boxes(css(".edge, .knob, .letter"))
  expect parts.size == 11 and parts.all(part => is_in_sight(tab, part))

  tab.click("Triangle")
  expect is_about(sight_in(tab, patterns.triangle()), 0, 0, 1.15)
}

test "Show all centers a far painting and its frames, and goes no further out than that needs" {
  set_time_limit(5m)
  (width, height) = each((1280, 760), (900, 600), (390, 760), (760, 390))
  tab = open_at(far_triangle(), width, height)
  tab.click("Zoom in")
  tab.click("Show all")
  seen = sight_in(tab, far_triangle())
  (low, high) = (vec2(0.9, 0.9), vec2(20, 20))
  expect (seen.center - low.mix(high, 0.5)).length() < 0.01
  expect is_in_sight(tab, on_screen(tab, seen, low, high))

  // A little closer, and there would be no room for a letter at a corner.
  closer = Viewport { ..seen, reach: seen.reach * 0.96 }
  letter = closer.reach * 6.2 / 115
  expect not is_in_sight(tab, on_screen(tab, closer, low - letter, high + letter))
}

test "with Frames off, Show all centers the far painting at the usual zoom" {
  set_time_limit(5m)
  tab = visit_with_gpu(address_of(far_triangle()))
  look_after(tab, 3s)
  expect brightness(paint_at(tab, 0.3, 0.3)) < 30
  tab.set_gpu_drawing(false)
  tab.click("Frames")
  tab.click("Show all")
  look_after(tab, 0s)
  expect brightness(paint_at(tab, 0.3, 0.3)) > 100 and brightness(paint_at(tab, -0.5, -0.5)) < 30
  tab.set_gpu_drawing(false)
  tab.click("Frames")
  expect is_about(sight_in(tab, far_triangle()), 19, 19, 1.15)
}

test "with nothing painted, Show all shows the frames, or else gives the usual view" {
  set_time_limit(2m)
  var network = far_triangle()
  for to in 0..3 { network.set_weight(Link { from: 2, to }, 0) }
  tab = open_at(network)
  tab.click("Show all")
  expect (sight_in(tab, network).center - vec2(1.9, 1.9)).length() < 0.01
  expect outlines(tab).all(edge => is_in_sight(tab, edge))
  tab.click("Frames")
  tab.click("Show all")
  tab.click("Frames")
  expect is_about(sight_in(tab, network), 0, 0, 1.15)
}

test "zooming out and panning reach as far as Show all does, which works from there too" {
  set_time_limit(5m)
  tab = open_at(far_triangle())
  tab.click("Show all")
  all = sight_in(tab, far_triangle())
  tab.click("Zoom in")
  expect not tab.is_disabled("Zoom out")
  for _ in 0..3 { tab.scroll_by(css("#easel"), 0, 300) }
  expect is_about(sight_in(tab, far_triangle()), all.center.x, all.center.y, all.reach)
  expect tab.is_disabled("Zoom out")

  for _ in 0..8 {
    tab.press("shift+right")
    tab.press("shift+down")
  }

  expect is_about(sight_in(tab, far_triangle()), 20, 20, all.reach)
  tab.click("Show all")
  expect is_about(sight_in(tab, far_triangle()), all.center.x, all.center.y, all.reach)
  expect tab.is_disabled("Undo")
}

test "a view that an edit has left beyond the limits doesn't jump at the next pan or zoom" {
  set_time_limit(5m)
  tab = open_at(far_triangle())
  tab.click("Show all")
  all = sight_in(tab, far_triangle())
  browsing.set_weights(tab, "C", [0, 0, 0])
  tab.scroll_by(css("#easel"), 0, 300)
  tab.press_in("Station A", "shift+left")
  expect is_about(
    sight_in(tab, far_triangle()),
    all.center.x - all.reach / 5,
    all.center.y,
    all.reach,
  )
}

test "zooming in puts the frames away and stops at the fifth click, and Show all comes back" {
  set_time_limit(2m)
  tab = open_at(patterns.triangle())
  tab.click("Zoom in")
  expect tab.count(css(".frame")) == 0 and tab.address().ends_with("&view=0_0_0.575r")
  expect tab.texts(css(".story"))
    == ["Few tokens land this close up, so give the picture a moment to fill in."]

  for _ in 0..4 {
    expect not tab.is_disabled("Zoom in")
    tab.click("Zoom in")
  }

  expect tab.address().ends_with("&view=0_0_0.0359375r") and tab.is_disabled("Zoom in")
  tab.click("Show all")
  expect tab.count(css(".frame")) == 3 and tab.texts(css(".story")) == [Pattern.triangle.caption]
}

// ## In the address

type Move = show_all | zoom_in | zoom_out | wheel | drag | pinch | tap_key | hold_key

fn make(tab: BrowserTab, move: Move) {
  match move {
    :show_all => tab.click("Show all")
    :zoom_in => tab.click("Zoom in")
    :zoom_out => tab.click("Zoom out")
    :wheel => for _ in 0..3 { tab.scroll_by(css("#easel"), 0, 100) }
    :drag => stroke(tab, "#easel", [vec2(-80, -60), vec2(-70, -50), vec2(-33, -21)])
    :pinch => slide_fingers(tab, "#easel", [finger_at(-50, 0, right: 15), finger_at(-100, 0)])
    :tap_key => tab.press("shift+left")
    :hold_key => {
      tab.key_down("shift")
      browsing.hold(tab, "left", 3)
      tab.key_up("shift")
    }
  }
}

test "every way of changing the view outlasts a reload that follows at once, and isn't for Undo" {
  set_time_limit(5m)
  tab = open_at(far_triangle())
  tab.click("Zoom out")
  before = outlines(tab)
  make(tab, Move.all[each(0..Move.all.size)])
  after = outlines(tab)
  expect after != before and after.size == 3 and tab.is_disabled("Undo")
  tab.reload()
  expect outlines(tab) == after
  expect not tab.is_visible(view_warning)
}

test "a long scroll is in the address once it stops, and not at every step" {
  set_time_limit(5m)
  tab = open_at(patterns.triangle())
  for _ in 0..10 { tab.scroll_by(css("#easel"), 0, 5) }
  address = tab.address()
  for _ in 0..3 { tab.scroll_by(css("#easel"), 0, 5) }
  expect tab.address() == address
  after = outlines(tab)
  wait(160ms)
  tab.reload()
  expect outlines(tab) == after
}

test "a pattern opens at the usual view, with an address that has none" {
  set_time_limit(2m)
  tab = open_at(far_triangle())
  tab.click("Frames")
  tab.click("Show all")
  tab.reload()
  expect is_about(sight_in(tab, far_triangle()), 19, 19, 1.15)
  tab.click("Triangle")
  expect tab.address() == address_of(patterns.triangle())
  tab.reload()
  expect is_about(sight_in(tab, patterns.triangle()), 0, 0, 1.15)
}

const view_warning = "The view in this address couldn't be read."
const network_warning = "The network in this address couldn't be read."

test "if only the view is damaged, the network opens at the usual view, with a warning" {
  set_time_limit(2m)
  tab = open_tab("{address_of(far_triangle())}&view{each("", "=", "=19_19_1.1", "=19_1%9_1.15r")}")
  expect tab.is_visible(view_warning) and not tab.is_visible(network_warning)
  expect is_about(sight_in(tab, far_triangle()), 0, 0, 1.15)
  expect tab.address() == address_of(far_triangle())
}

test "the view of a damaged network isn't used" {
  set_time_limit(2m)
  tab = open_tab("/?network=0.0&view=19_19_1.15r")
  expect tab.is_visible(network_warning) and not tab.is_visible(view_warning)
  expect is_about(sight_in(tab, Pattern.fern.network()), 0, 0, 1.15)
}
