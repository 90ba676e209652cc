// What becomes of a weight that's typed.
import test_tabs { BrowserTab, css, open_blank_tab }
import ./browsing { chosen, network_in }
import ./patterns

with test_tabs

// Opens the triangle on a phone, and types over A's weight to B without confirming it.
fn type_on_phone(text: Str) -> BrowserTab {
  tab = open_blank_tab()
  tab.add_touch_screen()
  tab.resize(390, 760)
  tab.visit("/")
  tab.click("Triangle")
  tab.click("Station A")
  tab.type("Weight to B", text)
  tab
}

// The weight from A to B, by the address.
fn weight(tab: BrowserTab) -> Int { network_in(tab).links.exits[0][1] }

fn tap_at(tab: BrowserTab, svg: Str, x: F64, y: F64) {
  tab.finger_down(css(svg), x, y)
  tab.finger_up()
}

test "a tap on either picture confirms a typed weight" {
  set_time_limit(2m)

  // These are B's frame, B's disc, the bare paper and an empty corner of the traffic.
  (svg, x, y, then_chosen) = each(
    ("#easel", 50.0, 43.0, "B"),
    ("#board", 48.0, 46.0, "B"),
    ("#easel", -100.0, -40.0, ""),
    ("#board", -95.0, -95.0, ""),
  )

  tab = type_on_phone("7")
  tap_at(tab, svg, x, y)
  expect tab.texts(css(".weight"))[..3] == ["1", "7", "1"] and weight(tab) == 7
  expect chosen(tab).join("") == then_chosen
  tab.click("Undo")
  expect network_in(tab) == patterns.triangle()
}

fn drag_c(tab: BrowserTab) {
  tab.finger_down(css("#easel"), -50, 43)
  tab.finger_move(css("#easel"), -30, 20)
  tab.finger_up()
}

test "a typed weight, and the finger's drag that confirms it, are two steps of Undo" {
  set_time_limit(2m)
  tab = type_on_phone("7")
  drag_c(tab)
  expect weight(tab) == 7 and network_in(tab).slots[2] != patterns.triangle().slots[2]
  tab.click("Undo")
  expect weight(tab) == 7 and network_in(tab).slots == patterns.triangle().slots
  tab.click("Undo")
  expect network_in(tab) == patterns.triangle()
}

test "a finger's drag says why a weight was refused" {
  set_time_limit(2m)
  tab = type_on_phone("100")
  drag_c(tab)
  expect weight(tab) == 1
  expect tab.is_visible("Weight to B: Value must be less than or equal to 99.")
}
