// What one step of Undo takes back.
import test_tabs { BrowserTab, css, open_tab }

with test_tabs

fn open_triangle() -> BrowserTab {
  tab = open_tab("/")
  tab.click("Triangle")
  tab.click("Station A")
  tab
}

fn shows_triangle(tab: BrowserTab) -> Bool { tab.attribute("Triangle", "aria-pressed") == "true" }

fn hold(tab: BrowserTab, key: Str, repeats: Int) {
  tab.key_down(key)
  for _ in 0..repeats { tab.key_repeat(key) }
  tab.key_up(key)
}

// Undo has room for a thousand steps.
test "holding a key for forty seconds doesn't push earlier work out of Undo" {
  set_time_limit(2m)
  tab = open_triangle()
  hold(tab, "]", 1_200)
  tab.click("Undo")
  expect shows_triangle(tab)
}

test "undoing a new station keeps the weight that was typed before it" {
  tab = open_triangle()
  tab.type("Weight to B", "7")
  tab.click("Add a station")
  tab.click("Undo")
  expect tab.texts(css(".weight"))[..3] == ["1", "7", "1"]
}

type Gesture = type_weight | hold_turn | hold_color | click_add | hold_surprise

fn make(tab: BrowserTab, gesture: Gesture, field: Str) {
  match gesture {
    :type_weight => tab.type(field, "7")
    :hold_turn => hold_in(tab, "Station A", "]")
    :hold_color => hold_in(tab, "Color", "right")
    :click_add => tab.click("Add a station")
    :hold_surprise => hold_in(tab, "Station A", "n")
  }
}

fn hold_in(tab: BrowserTab, target: Str, key: Str) {
  tab.focus(target)
  hold(tab, key, 3)
}

test "any two gestures are two steps of Undo" {
  tab = open_triangle()
  (first, second) = (Gesture.all[each(0..Gesture.all.size)], Gesture.all[each(0..Gesture.all.size)])
  make(tab, first, "Weight to B")
  if first == :hold_surprise { tab.click("Station A") }
  make(tab, second, "Weight to C")
  tab.click("Undo")
  expect not shows_triangle(tab)
  tab.click("Undo")
  expect shows_triangle(tab)
}

test "Undo in the middle of a drag doesn't put the frame into another network" {
  set_time_limit(2m)
  tab = open_triangle()
  tab.point_at(css("#easel"), 0, -40)
  tab.pointer_down()
  tab.press("ctrl+z")
  tab.point_at(css("#easel"), 20, -40)
  tab.pointer_up()
  tab.click("Undo")
  expect shows_triangle(tab)
}
