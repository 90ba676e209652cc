// Duplicating a station, on the page.
import shading { Vec2, vec2 }
import test_tabs { BrowserTab, becomes_true, css, open_tab, wait }
import ./affine { Affine }
import ./browsing {
  address_of, chosen, counts, expect_fern_is_painted, look_after, network_in, open_with_gpu, stroke,
  visit_with_gpu, weights_from,
}
import ./networks { triangle_without }
import ./patterns { Pattern }
import ./recipe
import ./rules/network { Network }
import ./words

with test_tabs

// The triangle's frames, with these weights from A, B and C.
fn triangle_with(a: Str, b: Str, c: Str) -> Text {
  "/?network=0.-4330.5000.0.0.5000.85.{a}.0.0.0.0.0_5000.4330.5000.0.0.5000.355.{b}.0.0.0.0.0"
    + "_-5000.4330.5000.0.0.5000.225.{c}.0.0.0.0.0_____"
}

fn ring() -> Text { triangle_with("2.6.0", "0.0.4", "8.2.0") }

fn duplicate(tab: BrowserTab, station: Str) {
  tab.click("Station {station}")
  tab.click("Duplicate")
}

fn holds_about(tab: BrowserTab, expected: [Int]) -> Bool {
  found = counts(tab)
  found.size == expected.size
    and found.sum() == 100_000
    and List.filled_by(found.size, k => (found[k] - expected[k]).abs()).all(error => error <= 1_000)
}

const rounded = "Weights only go up to 99, so some had to be rounded."

test "a copy of the fern's A takes half of its tokens, and the fern looks as before" {
  set_time_limit(20m)
  tab = open_with_gpu()
  duplicate(tab, "A")
  expect chosen(tab) == ["E"]
  expect network_in(tab).slots[4] == patterns.fern().slots[0]
  for from in ["A", "B", "C", "D", "E"] { expect weights_from(tab, from) == "20 5 1 5 20" }
  look_after(tab, 2s)
  expect holds_about(tab, [39_200, 9_800, 2_000, 9_800, 39_200])
  expect_fern_is_painted(tab)
}

test "each link in is split, the links out are copied, and the view stays" {
  set_time_limit(5m)
  tab = visit_with_gpu(ring())
  tab.click("Zoom out")
  sight = tab.address().cut('&').1 else panic("the view isn't the usual one")
  duplicate(tab, "B")
  expect tab.address().ends_with("&{sight}")
  expect ["A", "B", "C", "D"].map(from => weights_from(tab, from))
    == ["2 3 0 3", "0 0 4 0", "8 1 0 1", "0 0 4 0"]
  wait(3s)
  expect holds_about(tab, [34_800, 16_300, 32_600, 16_300])
}

test "the copy takes the first free letter" {
  set_time_limit(2m)
  tab = open_tab(ring())
  tab.click("Station A")
  tab.click("Remove")
  duplicate(tab, "C")
  expect chosen(tab) == ["A"]
  expect ["A", "B", "C"].map(from => weights_from(tab, from)) == ["0 2 0", "2 0 2", "0 2 0"]
}

test "the copy of a drained station is dimmed, and no new run fills either" {
  set_time_limit(5m)
  tab = visit_with_gpu(triangle_with("2.2.0", "0.2.2", "0.2.2"))
  expect becomes_true(30s, () => counts(tab)[0] == 0 and counts(tab).sum() == 100_000)

  // In slow motion, tokens that were dealt afresh would take many seconds to drain.
  tab.click("Slow motion")
  duplicate(tab, "A")
  expect weights_from(tab, "A") == "1 2 0 1" and weights_from(tab, "D") == "1 2 0 1"
  expect tab.texts(css(".station.dimmed b")) == ["A", "D"]
  expect tab.is_visible("Traffic will leave A and D for good.")
  for _ in 0..4 {
    wait(1s)
    expect counts(tab)[0] == 0 and counts(tab)[3] == 0 and counts(tab).sum() == 100_000
  }
}

test "tokens that wait at a dead end stay there, since no link leads to the copy from it" {
  set_time_limit(5m)
  tab = visit_with_gpu(address_of(triangle_without([(2, 0), (2, 1), (2, 2)])))
  expect becomes_true(30s, () => counts(tab)[2] == 100_000)
  duplicate(tab, "C")
  wait(2s)
  expect counts(tab) == [0, 0, 100_000, 0]
  expect tab.texts(css(".station.dimmed b")) == ["A", "B"]
}

test "the page says so if weights are rounded, and only then" {
  set_time_limit(2m)
  tab = open_tab(address_of(patterns.triangle()))
  duplicate(tab, "A")
  expect weights_from(tab, "B") == "1 2 2 1" and not tab.is_visible(rounded)
  tab.click("Migration")
  duplicate(tab, "A")
  expect weights_from(tab, "C") == "49 98 98 1 0 49" and tab.is_visible(rounded)
}

test "duplicating is a step of Undo by itself, whether it's clicked or pressed with a key" {
  set_time_limit(2m)
  tab = open_tab(address_of(patterns.fern()))
  tab.click("Station A")
  tab.type("Weight to B", "7")
  if each(false, true) { tab.click("Duplicate") } else { tab.press_in("Duplicate", "enter") }
  duplicated = network_in(tab)

  // The keys go on working, though the button that had the focus has been drawn afresh.
  tab.press("m")
  expect network_in(tab).slots[4] != duplicated.slots[4]
  tab.click("Undo")
  expect network_in(tab) == duplicated
  tab.click("Undo")
  expect weights_from(tab, "A") == "40 7 1 5"
}

test "Duplicate is off while there are eight stations" {
  set_time_limit(2m)
  tab = open_tab(address_of(patterns.fern()))
  for _ in 0..4 { tab.click("Add a station") }
  expect tab.is_disabled("Duplicate")
  tab.click("Remove")
  tab.click("Station B")
  expect not tab.is_disabled("Duplicate")
}

// Drags to the right from a place in the painting, and returns the stations that it changed.
fn moved_by_drag(tab: BrowserTab, from: Vec2) -> List<Text> {
  before = network_in(tab)
  stroke(tab, "#easel", [from, from + vec2(10, 0), from + vec2(20, 0)])
  after = network_in(tab)
  after.ids().filter(id => after.slots[id] != before.slots[id]).map(words.name)
}

test "a drag moves just the copy, and Undo, Redo and a reload go a step at a time" {
  set_time_limit(2m)
  tab = open_tab(address_of(patterns.fern()))
  duplicate(tab, "A")
  duplicated = network_in(tab)
  expect moved_by_drag(tab, vec2(0, -40)) == ["E"]
  tab.click("Undo")
  expect network_in(tab) == duplicated
  tab.click("Undo")
  expect network_in(tab) == patterns.fern()
  tab.click("Redo")
  tab.reload()
  expect network_in(tab) == duplicated and weights_from(tab, "E") == "20 5 1 5 20"
}

test "a drag moves whichever of the two is chosen, even if one has been turned or mirrored" {
  set_time_limit(5m)
  tab = open_tab(ring())
  tab.click("Station A")
  tab.click("Remove")
  duplicate(tab, "C")
  if each(false, true) {
    for key in ["]", "=", "m"] { tab.press(key) }
  }

  expect moved_by_drag(tab, vec2(-50, 40)) == ["A"]
  tab.click("Undo")
  tab.click("Station C")
  expect moved_by_drag(tab, vec2(-50, 40)) == ["C"]
}

test "a drag goes on when its frame is brought to the top by being chosen" {
  set_time_limit(2m)
  tab = open_tab(address_of(patterns.fern()))
  duplicate(tab, "A")
  expect moved_by_drag(tab, vec2(0, -40)) == ["E"]

  // Only A is at the far left now. It's dragged by 20, to where E is.
  if each(false, true) {
    expect moved_by_drag(tab, vec2(-75, -40)) == ["A"]
  } else {
    tab.finger_down(css("#easel"), -75, -40)
    for x in [-65.0, -55.0] { tab.finger_move(css("#easel"), x, -40) }
    tab.finger_up()
  }

  centers = [0, 4].map(id => Affine.of_station(network_in(tab), id).center)
  expect (centers[0] - centers[1]).length() < 0.01 and chosen(tab) == ["A"]
}
