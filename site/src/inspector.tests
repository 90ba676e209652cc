import test_tabs { BoundingBox, BrowserTab, css, open_blank_tab, open_tab, wait }
import ./browsing { choose_a_to_b, counts, is_inside, open_triangle, open_with_gpu, set_weights }
import ./patterns

with test_tabs

fn in_thousands(count: Int) -> Int { (count + 500) / 1000 }

test "the GPU shares tokens out by weight, and loses none when a station comes or goes" {
  set_time_limit(5m)
  tab = open_with_gpu()
  tab.click("Triangle")
  for from in ["A", "B", "C"] { set_weights(tab, from, [1, 3, 6]) }
  wait(5s)
  expect counts(tab).map(in_thousands) == [10, 30, 60]
  expect tab.is_visible("100,000 tokens")

  tab.click("Remove")
  wait(1s)
  expect counts(tab).map(in_thousands) == [25, 75]
  expect tab.is_visible("100,000 tokens")

  tab.click("Add a station")
  set_weights(tab, "C", [0, 0, 0])
  wait(4s)
  expect counts(tab) == [0, 0, 100_000]
}

test "a station stays if its tokens have no link to leave by" {
  set_time_limit(2m)
  tab = open_tab("/")
  tab.click("Dragon")
  set_weights(tab, "B", [0, 1])
  tab.click("Remove")
  expect tab.is_visible("First draw a link from B to another station, for its tokens to leave by.")
  expect tab.texts(css(".name")) == ["A", "B"]
}

test "a weight has to be a whole number from 0 to 99" {
  set_time_limit(2m)
  tab = open_tab("/")
  tab.click("Dragon")
  set_weights(tab, "A", [7, 99])
  tab.type("Weight to A", each("2.5", "-1", "100", ""))
  tab.press("enter")
  expect tab.texts(css(".weight")) == ["7", "99", "1", "1"]
}

test "there's room for eight stations" {
  set_time_limit(2m)
  tab = open_tab("/")
  for _ in 0..4 { tab.click("Add a station") }
  expect tab.is_disabled("Add a station") and tab.is_visible("Station H")
}

test "a link that's clicked can be weighted and cut" {
  set_time_limit(2m)
  tab = open_tab("/")
  choose_a_to_b(tab, patterns.fern())
  tab.type("Weight", "9")
  expect tab.is_visible("Of the tokens that leave A, 9 in 55 go to B.")
  tab.click("Cut")
  expect tab.texts(css(".weight"))[..4] == ["40", "1", "5", "40"]
}

// The chart's names, the frames and the panel's buttons have to agree on which are dimmed.
fn dimmed(tab: BrowserTab) -> List<Text> {
  names = tab.texts(css(".name.dimmed"))
  expect tab.texts(css(".letter.dimmed text")).sorted() == names
  expect tab.count(css(".frame.dimmed")) == names.size
  expect tab.texts(css(".station.dimmed b")) == names
  names
}

test "a station's name, frame and button are dimmed until there's a way back to it" {
  set_time_limit(2m)
  tab = open_tab("/")
  expect dimmed(tab) == []
  tab.click("Migration")
  expect dimmed(tab) == ["A", "B", "C"]
  expect tab.is_visible("Traffic will leave A, B and C for good.")

  // With an empty slot, a station's place in the list is no longer its id.
  tab.click("Station A")
  tab.click("Remove")
  expect dimmed(tab) == ["B", "C"]

  tab.click("Station E")
  tab.type("Weight to B", "1")
  tab.press("enter")
  expect dimmed(tab) == []
  tab.click("Undo")
  expect dimmed(tab) == ["B", "C"]
}

// Whether each match is wholly inside the box that would cut it off, and that's inside the window.
fn shows_all(tab: BrowserTab, target: Str, within: Str) -> Bool {
  outer = tab.bounding_box(css(within))
  is_inside(outer, tab.bounding_box(css(".inspector")))
    and is_inside(tab.bounding_box(css(".inspector")), tab.bounding_box(css("html")))
    and tab.bounding_boxes(target).all(box => is_inside(box, outer))
}

test "with any number of stations, the total, Add and every control are in sight" {
  set_time_limit(10m)
  tab = open_blank_tab()
  if each(false, true) { tab.add_touch_screen() }
  tab.add_gpu()
  tab.set_frame_rate(2)
  tab.set_gpu_drawing(false)
  tab.visit("/")
  tab.click("Dragon")
  tab.click("Station A")
  tab.click("Remove")
  tab.click("Station B")
  wait(2s)
  for stations in 1..=8 {
    if stations > 1 { tab.click("Add a station") }
    for (width, height) in [(1280, 760), (900, 600), (390, 760)] {
      tab.resize(width, height)
      expect tab.is_visible("100,000 tokens") and tab.count(css(".weights input")) == stations
      expect shows_all(tab, css(".total"), ".census") and shows_all(tab, "Add a station", ".census")
      expect shows_all(tab, css(".count"), ".counts")
        and not tab.overflows_horizontally(css(".station"))
      expect shows_all(tab, css(".controls input, .controls button"), ".controls")
    }
  }
}

test "in a small window, the total and Add stay in sight while the rest is scrolled to" {
  set_time_limit(2m)
  tab = open_tab("/")
  for _ in 0..4 { tab.click("Add a station") }
  tab.resize(320, 568)
  for (last, box) in [("Station H", ".counts"), ("Remove", ".controls")] {
    expect not shows_all(tab, last, box)
    tab.scroll_by(css(box), 0, 300)
    expect shows_all(tab, last, box)
    expect shows_all(tab, css(".total"), ".census") and shows_all(tab, "Add a station", ".census")
  }
}

test "the panel keeps the focus when the control that had it goes" {
  set_time_limit(2m)
  tab = open_triangle(choosing: "A")
  expect not tab.is_focused(css(".controls"))
  (control, key) = each(("Duplicate", "enter"), ("Remove", "enter"), ("Weight to B", "ctrl+z"))
  tab.press_in(control, key)
  expect tab.is_focused(css(".controls"))
}
