// Undo and Redo. weights.tests has what their keys do in a weight's field.
import shading { vec2 }
import test_tabs { BrowserTab, becomes_true, css, open_tab, wait }
import ./browsing {
  address_of, brightness, choose_a_to_b, chosen, counts, cut_in_triangle, hold, look_after,
  network_in, next_counts, open_at, open_running_fern, open_triangle, open_with_gpu, paint_at,
  set_weights, stroke, visit_with_gpu,
}
import ./networks { split_triangle }
import ./patterns

with test_tabs

fn shows_triangle(tab: BrowserTab) -> Bool { tab.attribute("Triangle", "aria-pressed") == "true" }

// ## What one step takes back

test "a whole swipe is undone and redone in one step" {
  set_time_limit(2m)
  tab = open_tab("/")
  expect tab.is_disabled("Undo")
  stroke(tab, "#board", [vec2(0, -95), vec2(0, -55), vec2(0, -35)])
  expect tab.count(css(".weight")) == 14
  tab.press("ctrl+z")
  expect tab.count(css(".weight")) == 16 and tab.is_disabled("Undo")
  tab.click("Redo")
  expect tab.count(css(".weight")) == 14 and tab.is_disabled("Redo")
}

test "opening a pattern can be undone" {
  set_time_limit(2m)
  tab = open_tab("/")
  tab.click("Station B")
  tab.press("delete")
  tab.click("Dragon")
  tab.click("Undo")
  expect tab.texts(css(".name")) == ["A", "C", "D"]
}

test "keys make up a pattern, and undo and redo that" {
  set_time_limit(2m)
  tab = open_tab("/")
  fern = tab.texts(css(".weight"))
  tab.press("n")
  surprise = tab.texts(css(".weight"))
  expect surprise != fern
  tab.press("ctrl+z")
  expect tab.texts(css(".weight")) == fern
  tab.press("ctrl+shift+z")
  expect tab.texts(css(".weight")) == surprise
}

// Undo has room for a thousand steps.
test "holding a key for forty seconds doesn't push earlier work out of Undo" {
  set_time_limit(2m)
  tab = open_triangle(choosing: "A")
  hold(tab, "]", 1_200)
  tab.click("Undo")
  expect shows_triangle(tab)
}

test "undoing a new station keeps the weight that was typed before it" {
  set_time_limit(2m)
  tab = open_triangle(choosing: "A")
  tab.type("Weight to B", "7")
  tab.click("Add a station")
  tab.click("Undo")
  expect tab.texts(css(".weight"))[..3] == ["1", "7", "1"]
}

type Gesture = type_weight | hold_turn | hold_color | click_add | hold_surprise

fn make(tab: BrowserTab, gesture: Gesture, field: Str) {
  match gesture {
    :type_weight => tab.type(field, "7")
    :hold_turn => hold_in(tab, "Station A", "]")
    :hold_color => hold_in(tab, "Color", "right")
    :click_add => tab.click("Add a station")
    :hold_surprise => hold_in(tab, "Station A", "n")
  }
}

fn hold_in(tab: BrowserTab, target: Str, key: Str) {
  tab.focus(target)
  hold(tab, key, 3)
}

test "any two gestures are two steps of Undo" {
  set_time_limit(2m)
  tab = open_triangle(choosing: "A")
  (first, second) = (Gesture.all[each(0..Gesture.all.size)], Gesture.all[each(0..Gesture.all.size)])
  make(tab, first, "Weight to B")
  if first == :hold_surprise { tab.click("Station A") }
  make(tab, second, "Weight to C")
  tab.click("Undo")
  expect not shows_triangle(tab)
  tab.click("Undo")
  expect shows_triangle(tab)
}

test "Undo in the middle of a drag doesn't put the frame into another network" {
  set_time_limit(2m)
  tab = open_triangle(choosing: "A")
  tab.point_at(css("#easel"), 0, -40)
  tab.pointer_down()
  tab.press("ctrl+z")
  tab.point_at(css("#easel"), 20, -40)
  tab.pointer_up()
  tab.click("Undo")
  expect shows_triangle(tab)
}

// Drags a frame or swipes across links, with a key pressed halfway. Returns the address that has
// the result, and whether one Undo took it all back.
fn drag_with_key(svg: Str, key: Str?) -> (Text, Bool) {
  tab = open_triangle(choosing: "A")
  start = if svg == "#easel" { vec2(0, -40) } else { vec2(-60, -95) }
  tab.point_at(css(svg), start.x, start.y)
  tab.pointer_down()
  tab.point_at(css(svg), 20, -60)
  if key is some(pressed) { tab.press(pressed) }
  tab.point_at(css(svg), 30, 30)
  tab.pointer_up()
  wait(1s)
  address = tab.address()
  tab.click("Undo")
  is_undone = shows_triangle(tab)
  tab.close()
  (address, is_undone)
}

test "no key changes what a drag does, or splits it into two steps" {
  set_time_limit(5m)
  svg = each("#easel", "#board")
  (plain, _) = drag_with_key(svg, none)
  for key in ["ctrl+z", "n", "delete", "]", "x"] { expect drag_with_key(svg, key) == (plain, true) }
}

// ## What's chosen afterward

// The weight from A to B and A's hue, by the address, and then the station that's chosen.
fn weight_hue_and_choice(tab: BrowserTab) -> (Int, Int?, Text) {
  network = network_in(tab)
  (network.links.exits[0][1], network.slots[0]?.hue, chosen(tab).join(""))
}

test "a station stays chosen through an Undo or Redo of a weight, but not of a color" {
  set_time_limit(2m)
  tab = open_at(patterns.fern())
  tab.click("Station A")
  tab.type("Weight to B", "9")
  tab.press("enter")
  tab.press_in("Color", "right")
  expect weight_hue_and_choice(tab) == (9, 126, "A")
  tab.click("Undo")
  expect weight_hue_and_choice(tab) == (9, 125, "")
  tab.click("Station B")
  tab.click("Undo")
  expect weight_hue_and_choice(tab) == (5, 125, "B")
  tab.click("Redo")
  expect weight_hue_and_choice(tab) == (9, 125, "B")
  tab.click("Redo")
  expect weight_hue_and_choice(tab) == (9, 126, "")
}

test "a link doesn't stay chosen through an Undo of its weight" {
  set_time_limit(2m)
  tab = open_at(patterns.fern())
  choose_a_to_b(tab, patterns.fern())
  tab.press_in("Weight", "right")
  expect tab.is_visible("Of the tokens that leave A, 6 in 52 go to B.")
  expect tab.count(css("#board .selected path")) == 1
  tab.click("Undo")
  expect network_in(tab) == patterns.fern() and tab.count(css("#board .selected path")) == 0
  expect tab.has_text(css(".controls"), "Drag from one station to another to draw a link")
}

// ## Where the tokens are afterward

test "undoing a new station loses none of its tokens" {
  set_time_limit(5m)
  tab = open_running_fern()
  tab.click("Add a station")
  expect next_counts(tab)[4] > 1_000
  tab.click("Undo")
  expect next_counts(tab).size == 4
}

test "redoing a removal loses no tokens" {
  set_time_limit(5m)
  tab = open_running_fern()
  tab.click("Station B")
  tab.click("Remove")
  tab.click("Undo")
  expect next_counts(tab)[1] > 5_000
  tab.click("Redo")
  expect next_counts(tab).size == 3
}

test "undoing and redoing a nudge and a weight leaves drained stations empty" {
  set_time_limit(5m)
  tab = open_with_gpu()
  tab.click("Migration")
  tab.click("Station C")
  tab.type("Weight to D", "99")
  tab.press("enter")
  expect becomes_true(30s, () => counts(tab)[..3] == [0, 0, 0])

  tab.click("Station D")
  tab.press("left")
  for (button, weight) in [("Undo", "99"), ("Undo", "1"), ("Redo", "99"), ("Redo", "99")] {
    tab.click(button)
    expect next_counts(tab)[..3] == [0, 0, 0]
    expect tab.texts(css(".weight"))[9] == weight
  }
}

test "undoing a new link starts a new run" {
  set_time_limit(5m)
  tab = visit_with_gpu(address_of(split_triangle()))
  expect next_counts(tab)[2] == 33_333
  set_weights(tab, "A", [1, 1, 1])
  expect becomes_true(30s, () => counts(tab)[2] == 100_000)
  tab.click("Undo")
  census = next_counts(tab)
  expect census[2] == 33_333 and census[0] + census[1] == 66_667
}

test "Undo back to a network with a dead end leaves nothing of the fern" {
  set_time_limit(20m)
  tab = open_with_gpu()
  tab.click("Triangle")
  for to in 0..3 { cut_in_triangle(tab, 2, to) }
  tab.click("Fern")
  wait(5s)
  tab.click("Undo")
  look_after(tab, 2s)

  // Every token ends up waiting at C. The fern's gold leaflet was outside C's frame.
  expect brightness(paint_at(tab, 0.36, 0.55)) < 30
  expect brightness(paint_at(tab, -0.38, 0.22)) < 30
}
