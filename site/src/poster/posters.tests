// What's in the saved files. These start a program to decode them, so they need `--scripts`.
import test_tabs { BrowserTab, TestColor, becomes_true, css, wait }
import ../browsing { address_of, brightness, counts, set_weights, visit_with_gpu }
import ../networks { far_triangle, triangle_without }
import ../patterns { Pattern }
import ../rules/frame { Frame, Point }
import ../rules/network { Network, Station }

data Picture { width: Int, height: Int, rgba: List<u8> }

port Pictures {
  decode(png: List<u8>) -> Picture
}

with test_tabs, Pictures = process("../png_reader.py")

fn Picture.at(self, x: Int, y: Int) -> TestColor {
  k = 4 * (y * @width + x)
  TestColor { r: @rgba[k], g: @rgba[k + 1], b: @rgba[k + 2], a: @rgba[k + 3] }
}

// The first and last column and row that have paint.
data Edges { left: Int, top: Int, right: Int, bottom: Int }

fn Edges.width(self) -> Int { @right - @left + 1 }

fn Edges.height(self) -> Int { @bottom - @top + 1 }

// This is for dark paper, and leaves out the glow.
fn Picture.edges(self) -> Edges {
  var edges = Edges { left: @width, top: @height, right: -1, bottom: -1 }
  for y in 0..@height {
    for x in 0..@width {
      if brightness(@at(x, y)) < 80 { continue }
      edges = Edges {
        left: min(edges.left, x),
        top: min(edges.top, y),
        right: max(edges.right, x),
        bottom: y,
      }
    }
  }

  edges
}

fn Picture.is_centered(self) -> Bool {
  edges = @edges()
  (edges.left + edges.right + 1 - @width).abs() <= 4
    and (edges.top + edges.bottom + 1 - @height).abs() <= 4
}

fn open(network: Network) -> BrowserTab {
  tab = visit_with_gpu(address_of(network))
  tab.set_frame_rate(1)
  tab
}

fn start_poster(tab: BrowserTab, width: Int, height: Int, choices: [Str]) {
  tab.click("Make a poster")
  tab.type("Width", "{width}")
  tab.type("Height", "{height}")
  for choice in choices { tab.click(choice) }
  tab.set_gpu_drawing(true)
  tab.click("Save")
}

fn save(tab: BrowserTab, width: Int, height: Int, choices: [Str]) -> Picture {
  count = tab.downloads().size
  start_poster(tab, width, height, choices)
  expect becomes_true(5s, () => tab.is_visible("Saved as hops-poster.png."))
  tab.set_gpu_drawing(false)
  tab.click("Close")
  [file] = tab.downloads()[count..] else panic("there should be one more download")
  picture = Pictures.decode(file.body)
  expect file.name == "hops-poster.png" and (picture.width, picture.height) == (width, height)
  picture
}

test "the whole triangle lands in the same place, however it's watched and wherever it lies" {
  set_time_limit(20m)
  tab = open(patterns.triangle())
  poster = save(tab, 1000, 600, [])
  edges = poster.edges()
  expect poster.is_centered() and 504 <= edges.height() <= 564
  expect (F64(edges.width()) / F64(edges.height()) - 1.155).abs() < 0.01
  expect brightness(poster.at(500, 390)) < 45

  // Moving each frame by the same amount moves the painting twice as far.
  var moved = patterns.triangle()
  for id, slot in patterns.triangle().slots {
    station = slot else continue
    center = Point { x: station.frame.center.x + 14_000, y: station.frame.center.y - 15_000 }
    shifted =
      Frame.checked(center, station.frame.across, station.frame.down) else panic("it shrinks")
    moved.put(id, Station { ..station, frame: shifted })
  }

  tab.resize(390, 760)
  tab.visit(address_of(moved))
  for control in ["Zoom in", "Slow motion", "Breeze"] { tab.click(control) }
  wait(2s)
  other = save(tab, 1000, 600, []).edges()
  gaps = [
    other.left - edges.left,
    other.top - edges.top,
    other.right - edges.right,
    other.bottom - edges.bottom,
  ]
  expect gaps.all(gap => gap.abs() <= 1)
}

fn darkest(color: TestColor) -> Int { min(color.r, min(color.g, color.b)) }

fn corners_and_hole(poster: Picture) -> List<TestColor> {
  [(0, 0), (399, 0), (0, 399), (399, 399), (200, 252)].map(((x, y)) => poster.at(x, y))
}

test "white paper is pure white, and clear paper is clear with no dark fringe" {
  set_time_limit(20m)
  tab = open(patterns.triangle())
  on_white = save(tab, 400, 400, ["White"])
  expect corners_and_hole(on_white).all(color => darkest(color) == 255 and color.a == 255)

  // The yellow top is a deep gold.
  top = List.filled_by(400, k => on_white.at(190 + k % 20, 46 + k / 20))
  expect top.count(color => color.r > color.g > color.b and color.g < 150) > 60

  on_clear = save(tab, 400, 400, ["Clear"])
  expect corners_and_hole(on_clear).all(color => color.a == 0)
  pixels = List.filled_by(400 * 400, k => on_clear.at(k % 400, k / 400))
  expect pixels.count(color => color.a > 200) > 5_000
    and pixels.count(color => 0 < color.a < 128) > 100
  expect pixels.all(color => color.a == 0 or brightness(color) > 130)
}

test "a poster has only the lasting painting, and making or canceling one leaves the run alone" {
  set_time_limit(20m)
  tab = open(Pattern.fern.network())
  tab.click("Migration")
  poster = save(tab, 600, 600, [])
  edges = poster.edges()
  expect poster.is_centered() and 504 <= edges.width() <= 564
  expect (F64(edges.width()) / F64(edges.height()) - 1.52).abs() < 0.03

  set_weights(tab, "C", [99, 99, 99, 99])
  tab.set_frame_rate(10)
  expect becomes_true(60s, () => has_migrated(tab))
  tab.set_frame_rate(1)
  address = tab.address()
  _ = save(tab, 200, 200, [])
  expect has_migrated(tab)
  start_poster(tab, 1000, 1000, [])
  tab.set_gpu_drawing(false)
  wait(5ms)
  tab.click("Cancel")
  for _ in 0..3 {
    wait(1s)
    expect has_migrated(tab)
  }

  expect tab.downloads().size == 2 and tab.address() == address
  tab.click("Undo")
  expect tab.address() == address_of(Pattern.migration.network())
}

fn has_migrated(tab: BrowserTab) -> Bool {
  counts(tab)[..3] == [0, 0, 0] and tab.is_visible("100,000 tokens")
}

test "a line is centered, and has nothing of a dead end beside it" {
  set_time_limit(20m)
  poster = save(open(triangle_without([(0, 2), (1, 2), (2, 0), (2, 1), (2, 2)])), 600, 600, [])
  edges = poster.edges()
  expect poster.is_centered() and 504 <= edges.height() <= 564
  for y in edges.top..=edges.bottom {
    on_line = edges.left + (y - edges.top) * edges.width() / edges.height()
    painted = List.filled_by(600, x => x).filter(x => brightness(poster.at(x, y)) >= 80)
    expect not painted.is_empty() and painted.all(x => (x - on_line).abs() <= 3)
  }
}

test "a lone dot is centered, and isn't bleached by getting every stamp" {
  set_time_limit(20m)
  tab = visit_with_gpu("/?network=15000.-7000.9000.0.0.9000.100.1.0.0.0.0.0.0.0_______")
  tab.set_frame_rate(1)
  poster = save(tab, 201, 301, ["White"])
  pixels = List.filled_by(201 * 301, k => poster.at(k % 201, k / 201))
  expect pixels.count(color => darkest(color) < 255) == 1 and poster.at(100, 150).g < 170
}

test "this view is in the middle of a wide poster, with more of the canvas at each side" {
  set_time_limit(20m)
  tab = visit_with_gpu("{address_of(patterns.triangle())}&view=0_-0.7_0.25r")
  tab.set_frame_rate(1)
  pane = tab.bounding_box(css("#painting"))
  poster = save(tab, 900, 300, ["This view"])

  // The pane is upright, so it shows half a unit across. The tip is 0.166 above its middle.
  pixels_per_unit = 300 / (0.5 * pane.height / pane.width)
  edges = poster.edges()
  expect (F64(edges.top) - (150 - 0.166 * pixels_per_unit)).abs() <= 3 and edges.bottom == 299
  expect (F64(edges.width()) - 1.155 * F64(edges.height())).abs() <= 8
  expect (edges.left + edges.right - 899).abs() <= 4
}
