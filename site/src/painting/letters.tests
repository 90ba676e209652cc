import test_tabs { BrowserTab, css }
import ../browsing { chosen, covers, is_inside, open_at, open_triangle, open_with_gpu, set_weights }
import ../patterns { Pattern }

with test_tabs

// This `part` of each letter, its "text" or its whole "circle", is in the pane, and no caption,
// button, knob or other letter covers any of it.
fn expect_letters_are_clear(tab: BrowserTab, count: Int, part: Str) {
  circles = tab.bounding_boxes(css(".letter circle"))
  var others = covers(tab)
  if not chosen(tab).is_empty() { others.append(tab.bounding_boxes(css(".knob"))) }
  expect circles.size == count
  for k, box in tab.bounding_boxes(css(".letter {part}")) {
    expect is_inside(box, tab.bounding_box(css("#painting")))
    expect not (others + circles[..k] + circles[k + 1..]).any(other => other.overlaps(box))
  }
}

// The corners of some frames, such as D's in Migration, are beyond the painting's edge.
test "each frame's letter is in sight, and large enough to read" {
  set_time_limit(5m)
  tab = open_with_gpu()
  (width, height) = each((1280, 760), (900, 600), (390, 760))
  tab.resize(width, height)
  for pattern in Pattern.all {
    tab.click(pattern.title)
    expect_letters_are_clear(tab, pattern.network().ids().size, "text")
    expect tab.bounding_boxes(css(".letter text")).all(letter => letter.height >= 13)
  }
}

test "no caption, button, knob or other letter hides a letter, whichever station is chosen" {
  set_time_limit(10m)
  (width, height) = each((1280, 760), (900, 600), (390, 760))
  tab = open_triangle()
  tab.resize(width, height)

  // The second time, a warning is under the caption.
  for weight in [1, 0] {
    set_weights(tab, "C", [weight, weight, weight])
    for station in ["A", "B", "C"] {
      tab.click("Station {station}")
      expect_letters_are_clear(tab, 3, "circle")
    }
  }
}

test "the letters of a station and its copy can both be read" {
  set_time_limit(10m)
  (width, height) = each((1280, 760), (900, 600), (390, 760))
  tab = open_at(patterns.fern(), width, height)
  for original in ["A", "B", "C", "D"] {
    tab.click("Station {original}")
    tab.click("Duplicate")
    expect_letters_are_clear(tab, 5, "text")
    tab.click("Undo")
  }
}
