// How the styled parts of the page look, going by screenshots. test/looks.sh runs these.
import test_tabs { BoundingBox, BrowserTab, TestColor, browser_only, css, open_tab, wait }
import ./browsing { address_of, brightness, outlines }
import ./patterns { Pattern }
import ./rules/links { Link }

port Screenshots {
  pixels(name: Text, x: Int, y: Int, width: Int, height: Int) -> List<TestColor>
}

with test_tabs, Screenshots = process("png_reader.py")

// Nothing is chosen, and the pointer is away from the painting.
fn photograph(address: Str, name: Str) -> BrowserTab {
  tab = open_tab(address)
  tab.resize(1280, 760)
  wait(1s)
  tab.screenshot(name)
  tab
}

fn pixels_in(name: Str, box: BoundingBox) -> List<TestColor> {
  [x, y, width, height] = [box.x, box.y, box.width, box.height].map(
    it => it.round().to_int_clamped(0, 9_999)
  ) else panic("there are four")
  Screenshots.pixels(name, x, y, width, height)
}

// The color that something is written or drawn in, which is that of its brightest pixel.
fn ink_of(tab: BrowserTab, name: Str, target: Str) -> TestColor {
  pixels_in(name, tab.bounding_box(target)).max_by(brightness) else panic("it's out of sight")
}

fn colorfulness(color: TestColor) -> Int { brightness(color) - min(color.r, min(color.g, color.b)) }

fn migration() -> Text { address_of(Pattern.migration.network()) }

test "the names and buttons of stations that will be left look dimmed beside the others" {
  browser_only()
  tab = photograph(migration(), "names")
  for letter in ["A", "B", "C", "D", "E"] {
    button = "[aria-label='Station {letter}']"
    inks = [css(".name", text: letter), css("{button} b"), css("{button} .count")].map(
      target => ink_of(tab, "names", target)
    )
    if letter < "D" {
      expect inks.all(ink => 50 < brightness(ink) < 130 and colorfulness(ink) < 30)
    } else {
      expect inks.all(ink => brightness(ink) > 190) and colorfulness(inks[1]) > 60
    }
  }
}

// The brightest pixel of each column, along a part of A's top edge that no other frame crosses.
fn edge_of_a(tab: BrowserTab, name: Str) -> List<TestColor> {
  edge = outlines(tab)[2]
  List.filled_by(40, k => {
    column = BoundingBox { x: edge.x + 60 + F64(k), y: edge.y - 3, width: 1, height: 6 }
    pixels_in(name, column).max_by(brightness) else panic("it's out of sight")
  })
}

test "the frames of stations that will be left are gray and dashed" {
  browser_only()
  tab = photograph(migration(), "frames")
  for letter in ["A", "B", "C"] {
    ink = ink_of(tab, "frames", css(".letter text", text: letter))
    expect 50 < brightness(ink) < 140 and colorfulness(ink) < 30
  }

  edge = edge_of_a(tab, "frames")
  expect edge.all(ink => colorfulness(ink) < 30)
  expect 10 < edge.count(ink => brightness(ink) > 35) < 30
}

test "the letters on the other frames are bright, though neither is chosen" {
  browser_only()
  tab = photograph(migration(), "letters")
  for letter in ["D", "E"] {
    ink = ink_of(tab, "letters", css(".letter text", text: letter))
    expect brightness(ink) > 220 and colorfulness(ink) > 60
  }
}

test "a frame that isn't dimmed has an unbroken edge in its own color" {
  browser_only()
  var network = Pattern.migration.network()
  network.set_weight(Link { from: 4, to: 0 }, 1)
  edge = edge_of_a(photograph(address_of(network), "edge"), "edge")
  expect edge.all(ink => 80 < brightness(ink) < 190 and colorfulness(ink) > 30)
}

test "a twin's edge doesn't strike out the letter of the frame under it" {
  browser_only()
  var network = Pattern.fern.network()
  _ = network.duplicate(0)
  tab = photograph(address_of(network), "twins")

  // Their edge runs down through both rings, and there's a gap between each ring and its letter.
  for ring in tab.bounding_boxes(css(".letter circle"))[..2] {
    gap = BoundingBox { x: ring.x + ring.width / 2 - 3, y: ring.y + 3, width: 6, height: 2 }
    expect pixels_in("twins", gap).all(color => brightness(color) < 40)
    expect pixels_in("twins", BoundingBox { ..gap, y: ring.y - 4 })
      .any(color => brightness(color) > 80)
  }
}

// Whether there's a green line along the bottom of this part of the panel.
fn glows(tab: BrowserTab, part: Str) -> Bool {
  tab.screenshot("glow")
  box = tab.bounding_box(css(part))
  line = pixels_in("glow", BoundingBox { ..box, y: box.y + box.height - 2, height: 1 })
  line.count(color => color.g > color.r + 60) > 40
}

test "a part of the panel glows at its edge for just as long as there's more to scroll to" {
  browser_only()
  set_time_limit(2m)
  tab = open_tab("/")
  for _ in 0..4 { tab.click("Add a station") }
  tab.resize(320, 568)
  for part in [".counts", ".controls"] {
    expect glows(tab, part)
    tab.scroll_by(css(part), 0, 300)
    expect not glows(tab, part)
  }
}
