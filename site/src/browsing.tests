// Helpers for the tests that open the page. The tests' GPU is slow, so it only draws for a few
// frames before each look.
import shading { Vec2, vec2 }
import test_tabs { BoundingBox, BrowserTab, TestColor, css, open_blank_tab, open_tab, wait }
import ./patterns
import ./recipe
import ./rules/links { Link, StationId }
import ./rules/network { Network }
import ./traffic/chart { Chart }
import ./words

// ## Opening the page

pub fn open_at(network: Network, width: Int = 1280, height: Int = 760) -> BrowserTab {
  tab = open_tab(address_of(network))
  tab.resize(width, height)
  tab
}

pub fn open_with_gpu(is_touring: Bool = false) -> BrowserTab {
  tab = visit_with_gpu("/")
  if not is_touring { tab.click("Tour") }
  tab
}

pub fn visit_with_gpu(address: Str) -> BrowserTab {
  tab = open_blank_tab()
  tab.add_gpu()
  tab.resize(900, 600)
  tab.set_frame_rate(10)
  tab.set_gpu_drawing(false)
  tab.visit(address)
  tab
}

// Returns once the fern's four stations all have tokens.
pub fn open_running_fern() -> BrowserTab {
  tab = open_with_gpu()
  tab.set_frame_rate(4)
  expect next_counts(tab).count(tokens => tokens > 1_000) == 4
  tab
}

// Opens it by its button, so that Undo has the fern to go back to.
pub fn open_triangle(choosing: Str? = none) -> BrowserTab {
  tab = open_tab("/")
  tab.click("Triangle")
  if choosing is some(station) { tab.click("Station {station}") }
  tab
}

pub fn address_of(network: Network) -> Text { "/?network={recipe.write(network)}" }

// ## Using it

// Types a station's weights, in the order of the stations that they lead to.
pub fn set_weights(tab: BrowserTab, from: Str, weights: [Int]) {
  tab.click("Station {from}")
  for to, weight in weights {
    tab.type("Weight to {words.name(to)}", "{weight}")
    tab.press("enter")
  }
}

// Presses at the first point of an <svg>, moves through the others, and lets go.
pub fn stroke(tab: BrowserTab, svg: Str, points: [Vec2]) {
  for index, point in points {
    tab.point_at(css(svg), F64(point.x), F64(point.y))
    if index == 0 { tab.pointer_down() }
  }

  tab.pointer_up()
}

// Swipes across one of the triangle's links.
pub fn cut_in_triangle(tab: BrowserTab, from: StationId, to: StationId) {
  arc = Chart(patterns.triangle()).arc(Link { from, to })
  stroke(tab, "#board", [arc.point(0.5, aside: 6), arc.point(0.5, aside: -3)])
}

// Clicks the link from A to B, in the network that the page has.
pub fn choose_a_to_b(tab: BrowserTab, network: Network) {
  stroke(tab, "#board", [Chart(network).arc(Link { from: 0, to: 1 }).point(0.5)])
}

// Puts a finger at the start of each path on an <svg>, slides them to the ends, and lifts them all.
// A finger whose path ends where it starts doesn't move.
pub fn slide_fingers(tab: BrowserTab, svg: Str, paths: [(Vec2, Vec2)]) {
  for k, (start, _) in paths { tab.finger_down(css(svg), start.x, start.y, finger: k + 1) }
  for k, (start, end) in paths {
    if end != start { tab.finger_move(css(svg), end.x, end.y, finger: k + 1) }
  }

  for finger in 1..=paths.size { tab.finger_up(finger) }
}

// The path of a finger that slides this far to the right, or else stays still.
pub fn finger_at(x: F32, y: F32, right: F32 = 0) -> (Vec2, Vec2) {
  (vec2(x, y), vec2(x + right, y))
}

pub fn hold(tab: BrowserTab, key: Str, repeats: Int) {
  tab.key_down(key)
  for _ in 0..repeats { tab.key_repeat(key) }
  tab.key_up(key)
}

// ## Reading it

pub fn chosen(tab: BrowserTab) -> List<Text> { tab.texts(css(".station[aria-pressed=true] b")) }

// Chooses a station, and reads its fields.
pub fn weights_from(tab: BrowserTab, from: Str) -> Text {
  tab.click("Station {from}")
  tab.texts(css(".station b")).map(to => tab.value("Weight to {to}")).join(" ")
}

pub fn network_in(tab: BrowserTab) -> Network {
  text = tab.address().cut('=').1 else panic("the address has no network")
  recipe.parse(text.cut('&').0) else panic("the address is damaged")
}

// The numbers on the stations' buttons.
pub fn counts(tab: BrowserTab) -> List<Int> {
  tab.texts(css(".count")).map(text => {
    count = text.replace(",", "").to_int() else panic("{text}")
    expect text == count.with_commas()
    count
  })
}

// The counts a second from now, which have to account for every token.
pub fn next_counts(tab: BrowserTab) -> List<Int> {
  wait(1s)
  found = counts(tab)
  expect found.sum() == 100_000 and tab.is_visible("100,000 tokens")
  found
}

// The boxes round the frames, from the bottom one up.
pub fn outlines(tab: BrowserTab) -> List<BoundingBox> { tab.bounding_boxes(css(".edge")) }

// The captions and buttons that lie over the painting.
pub fn covers(tab: BrowserTab) -> List<BoundingBox> {
  boxes =
    tab.bounding_boxes(css(".story, .bare, .switches, [aria-label^=Zoom], [aria-label='Show all']"))
  boxes.filter(box => box.width > 0)
}

pub fn is_inside(box: BoundingBox, outer: BoundingBox) -> Bool {
  outer.x <= box.x
    and box.x + box.width <= outer.x + outer.width
    and outer.y <= box.y
    and box.y + box.height <= outer.y + outer.height
}

// ## Looking at its pictures

// The pictures don't fade while nothing is drawn, so this wipes them by resizing the window.
pub fn look_after(tab: BrowserTab, time: Duration) {
  tab.set_gpu_drawing(false)
  tab.resize(900, 604)
  wait(time)
  tab.resize(900, 600)
  tab.set_gpu_drawing(true)
  wait(300ms)
}

// The color at a place on the canvas, where 1 is the edge of the square that stations shrink.
pub fn paint_at(tab: BrowserTab, x: F64, y: F64) -> TestColor {
  color_in(tab, "#painting", x / 1.15, y / 1.15)
}

pub fn traffic_at(tab: BrowserTab, at: Vec2) -> TestColor {
  color_in(tab, "#traffic", F64(at.x) / 104, F64(at.y) / 104)
}

fn color_in(tab: BrowserTab, canvas: Str, x: F64, y: F64) -> TestColor {
  box = tab.bounding_box(css(canvas))
  half = min(box.width, box.height) / 2
  tab.color_at(css(canvas), box.width / 2 + x * half, box.height / 2 + y * half)
}

pub fn brightness(color: TestColor) -> Int { max(color.r, max(color.g, color.b)) }

// The fern's leaflets are teal on the left and gold on the right, on dark paper.
pub fn expect_fern_is_painted(tab: BrowserTab) {
  (left, right) = (paint_at(tab, -0.3, 0.42), paint_at(tab, 0.36, 0.55))
  expect left.b > 100 and left.b > left.r + 40
  expect right.r > 100 and right.r > right.b + 40
  expect brightness(paint_at(tab, -0.6, -0.6)) < 30
}

// Whether the triangle has the part that the link from A to B paints, and a smaller copy of it.
pub fn parts_painted(tab: BrowserTab) -> List<Bool> {
  [paint_at(tab, 0.62, 0.213), paint_at(tab, -0.19, 0.54)].map(color => brightness(color) > 80)
}
