// What one step of Undo takes back.
import shading { vec2 }
import test_tabs { BrowserTab, css, wait }
import ./browsing { hold, open_triangle }

with test_tabs

fn shows_triangle(tab: BrowserTab) -> Bool { tab.attribute("Triangle", "aria-pressed") == "true" }

// Undo has room for a thousand steps.
test "holding a key for forty seconds doesn't push earlier work out of Undo" {
  set_time_limit(2m)
  tab = open_triangle(choosing: "A")
  hold(tab, "]", 1_200)
  tab.click("Undo")
  expect shows_triangle(tab)
}

test "undoing a new station keeps the weight that was typed before it" {
  set_time_limit(2m)
  tab = open_triangle(choosing: "A")
  tab.type("Weight to B", "7")
  tab.click("Add a station")
  tab.click("Undo")
  expect tab.texts(css(".weight"))[..3] == ["1", "7", "1"]
}

type Gesture = type_weight | hold_turn | hold_color | click_add | hold_surprise

fn make(tab: BrowserTab, gesture: Gesture, field: Str) {
  match gesture {
    :type_weight => tab.type(field, "7")
    :hold_turn => hold_in(tab, "Station A", "]")
    :hold_color => hold_in(tab, "Color", "right")
    :click_add => tab.click("Add a station")
    :hold_surprise => hold_in(tab, "Station A", "n")
  }
}

fn hold_in(tab: BrowserTab, target: Str, key: Str) {
  tab.focus(target)
  hold(tab, key, 3)
}

test "any two gestures are two steps of Undo" {
  set_time_limit(2m)
  tab = open_triangle(choosing: "A")
  (first, second) = (Gesture.all[each(0..Gesture.all.size)], Gesture.all[each(0..Gesture.all.size)])
  make(tab, first, "Weight to B")
  if first == :hold_surprise { tab.click("Station A") }
  make(tab, second, "Weight to C")
  tab.click("Undo")
  expect not shows_triangle(tab)
  tab.click("Undo")
  expect shows_triangle(tab)
}

test "Undo in the middle of a drag doesn't put the frame into another network" {
  set_time_limit(2m)
  tab = open_triangle(choosing: "A")
  tab.point_at(css("#easel"), 0, -40)
  tab.pointer_down()
  tab.press("ctrl+z")
  tab.point_at(css("#easel"), 20, -40)
  tab.pointer_up()
  tab.click("Undo")
  expect shows_triangle(tab)
}

// Drags a frame or swipes across links, with a key pressed halfway. Returns the address that has
// the result, and whether one Undo took it all back.
fn drag_with_key(svg: Str, key: Str?) -> (Text, Bool) {
  tab = open_triangle(choosing: "A")
  start = if svg == "#easel" { vec2(0, -40) } else { vec2(-60, -95) }
  tab.point_at(css(svg), start.x, start.y)
  tab.pointer_down()
  tab.point_at(css(svg), 20, -60)
  if key is some(pressed) { tab.press(pressed) }
  tab.point_at(css(svg), 30, 30)
  tab.pointer_up()
  wait(1s)
  address = tab.address()
  tab.click("Undo")
  is_undone = shows_triangle(tab)
  tab.close()
  (address, is_undone)
}

test "no key changes what a drag does, or splits it into two steps" {
  set_time_limit(5m)
  svg = each("#easel", "#board")
  (plain, _) = drag_with_key(svg, none)
  for key in ["ctrl+z", "n", "delete", "]", "x"] { expect drag_with_key(svg, key) == (plain, true) }
}
