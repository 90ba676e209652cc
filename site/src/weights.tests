// What becomes of a weight that's typed.
import random
import shading { vec2 }
import test_tabs { BrowserTab, css, open_blank_tab, open_tab, wait }
import ./browsing { address_of, chosen, finger_at, network_in, slide_fingers, stroke }
import ./patterns
import ./rules/links { Link }

with test_tabs

// Opens the triangle on a phone, and types over A's weight to B without confirming it.
fn type_on_phone(text: Str) -> BrowserTab {
  tab = open_blank_tab()
  tab.add_touch_screen()
  tab.resize(390, 760)
  tab.visit("/")
  tab.click("Triangle")
  tab.click("Station A")
  tab.type("Weight to B", text)
  tab
}

// The weight from A to B, by the address.
fn weight(tab: BrowserTab) -> Int { network_in(tab).links.exits[0][1] }

test "a tap on either picture confirms a typed weight" {
  set_time_limit(2m)

  // These are B's frame, B's disc, the bare paper and an empty corner of the traffic.
  (svg, x, y, then_chosen) = each(
    ("#easel", 50.0, 43.0, "B"),
    ("#board", 48.0, 46.0, "B"),
    ("#easel", -100.0, -40.0, ""),
    ("#board", -95.0, -95.0, ""),
  )

  tab = type_on_phone("7")
  slide_fingers(tab, svg, [finger_at(F32(x), F32(y))])
  expect tab.texts(css(".weight"))[..3] == ["1", "7", "1"] and weight(tab) == 7
  expect chosen(tab).join("") == then_chosen
  tab.click("Undo")
  expect network_in(tab) == patterns.triangle()
}

fn drag_c(tab: BrowserTab) {
  slide_fingers(tab, "#easel", [(vec2(-50, 43), vec2(-30, 20))])
}

test "a typed weight, and the finger's drag that confirms it, are two steps of Undo" {
  set_time_limit(2m)
  tab = type_on_phone("7")
  drag_c(tab)
  expect weight(tab) == 7 and network_in(tab).slots[2] != patterns.triangle().slots[2]
  tab.click("Undo")
  expect weight(tab) == 7 and network_in(tab).slots == patterns.triangle().slots
  tab.click("Undo")
  expect network_in(tab) == patterns.triangle()
}

test "a finger's drag says why a weight was refused" {
  set_time_limit(2m)
  tab = type_on_phone("100")
  drag_c(tab)
  expect weight(tab) == 1
  expect tab.is_visible("Weight to B: Value must be less than or equal to 99.")
}

// Each way of going on from a field. None of them changes the weight from A to B by itself.
type Leaving =
  | press_enter
  | press_tab
  | click_frame
  | click_station
  | tap_frame
  | tap_traffic
  | tap_station
  | tap_add
  | drag_frame
  | drag_paper
  | drag_link
  | swipe
  | pinch_painting
  | pinch_traffic

fn leave(tab: BrowserTab, way: Leaving) {
  match way {
    :press_enter => tab.press("enter")
    :press_tab => tab.press("tab")
    :click_frame => stroke(tab, "#easel", [vec2(50, 43)])
    :click_station => tab.click("Station B")
    :tap_frame => slide_fingers(tab, "#easel", [finger_at(50, 43)])
    :tap_traffic => slide_fingers(tab, "#board", [finger_at(-95, -95)])
    :tap_station => tab.tap("Station B")
    :tap_add => tab.tap("Add a station")
    :drag_frame => drag_c(tab)
    :drag_paper => slide_fingers(tab, "#easel", [finger_at(-100, -40, right: 20)])
    :drag_link => slide_fingers(tab, "#board", [finger_at(-48, 46, right: 96)])
    :swipe => slide_fingers(tab, "#board", [finger_at(-60, 0, right: 55)])
    :pinch_painting =>
      slide_fingers(tab, "#easel", [finger_at(-100, -40), finger_at(0, -43, right: 20)])
    :pinch_traffic =>
      slide_fingers(tab, "#board", [finger_at(-95, -95), finger_at(48, 46, right: 20)])
  }
}

fn is_refused(tab: BrowserTab) -> Bool { tab.has_text(css("body"), "Weight to B: ") }

test "however its field is left, a weight that was typed is kept as one step of Undo" {
  set_time_limit(5m)
  tab = type_on_phone("7")
  leave(tab, Leaving.all[each(0..Leaving.all.size)])
  expect weight(tab) == 7 and not is_refused(tab)

  var typed = patterns.triangle()
  typed.set_weight(Link { from: 0, to: 1 }, 7)
  if network_in(tab) != typed { tab.click("Undo") }
  expect network_in(tab) == typed
  tab.click("Undo")
  expect network_in(tab) == patterns.triangle()
}

test "however its field is left, the page says why it refuses anything else" {
  set_time_limit(10m)
  tab = type_on_phone(each("100", "2.5", "-"))
  leave(tab, Leaving.all[each(0..Leaving.all.size)])
  expect weight(tab) == 1 and is_refused(tab)
}

test "a field that's left empty shows the weight again" {
  set_time_limit(2m)
  tab = type_on_phone("")
  leave(tab, each(Leaving.press_tab, Leaving.drag_paper))
  expect weight(tab) == 1 and tab.value("Weight to B") == "1"
}

// ## Undo in a field

// The weight from A to B is 5 in the fern.
fn fern_with_nine() -> BrowserTab {
  tab = open_tab("/")
  tab.click("Station A")
  tab.type("Weight to B", "9")
  tab.press("enter")
  tab
}

fn both_have(tab: BrowserTab, expected: Int) -> Bool {
  tab.value("Weight to B") == "{expected}" and weight(tab) == expected
}

test "in a weight's field, the keys for Undo and Redo change the network too" {
  set_time_limit(2m)
  tab = fern_with_nine()
  for (key, expected) in [("ctrl+z", 5), ("ctrl+shift+z", 9), ("up", 10), ("ctrl+z", 9)] {
    tab.press(key)
    expect both_have(tab, expected)
  }
}

test "Ctrl+Z takes back only the typing that hasn't been confirmed" {
  set_time_limit(2m)
  tab = fern_with_nine()
  tab.type("Weight to B", "3")
  tab.press("ctrl+z")
  expect both_have(tab, 9)
  tab.click("Undo")
  expect both_have(tab, 5)
}

test "a weight that has been undone can be typed again, after some typing was taken back" {
  set_time_limit(2m)
  tab = fern_with_nine()
  tab.type("Weight to B", "3")
  for _ in 0..2 { tab.press("ctrl+z") }
  expect both_have(tab, 5)
  tab.type("Weight to B", "9")
  tab.press("enter")
  expect both_have(tab, 9)
}

// ## Against a model

type Step =
  | type_digit
  | type_same
  | type_too_much
  | enter
  | up
  | undo_key
  | redo_key
  | browsers_redo_key
  | undo_button
  | redo_button
  | undo_key_in_dialog

// `versions` has each weight that Undo and Redo can reach, and `typed` hasn't been confirmed.
type Model { versions: List<Int>, at: Int = 0, typed: Int? = none }

fn Model.weight(self) -> Int { @versions[@at] }

// Text that's refused stays in its field.
fn Model.confirm(edit self) {
  typed = @typed else return
  if typed > 99 { return }
  @typed = none
  if typed == @weight() { return }
  @versions.truncate(@at + 1)
  @versions.push(typed)
  @at += 1
}

fn Model.leave_field(edit self) {
  @confirm()
  @typed = none
}

fn Model.undo(edit self) { @at = max(@at - 1, 0) }

fn Model.redo(edit self) { @at = min(@at + 1, @versions.size - 1) }

fn Model.type(edit self, tab: BrowserTab, number: Int) {
  tab.type("Weight to B", "{number}")
  @typed = number
}

// Takes a step both on the page and in the model.
fn Model.take_step(edit self, tab: BrowserTab, step: Step, digit: Int) {
  match step {
    :type_digit => @type(tab, digit)
    :type_same => @type(tab, @weight())
    :type_too_much => @type(tab, 100)
    :enter => {
      tab.press_in("Weight to B", "enter")
      @confirm()
    }

    :up => if @typed != 100 {
      tab.press_in("Weight to B", "up")
      @typed = (@typed else @weight()) + 1
      @confirm()
    }

    :undo_key => {
      tab.press_in("Weight to B", "ctrl+z")
      if @typed.take() is none { @undo() }
    }

    :redo_key => {
      tab.press_in("Weight to B", "ctrl+shift+z")
      if @typed is none { @redo() }
    }

    :browsers_redo_key => tab.press_in("Weight to B", "ctrl+y")
    :undo_button => if tab.is_enabled("Undo") {
      tab.click("Undo")
      @leave_field()
      @undo()
    }

    :redo_button => if @typed is none and tab.is_enabled("Redo") {
      tab.click("Redo")
      @redo()
    }

    :undo_key_in_dialog => {
      tab.click("Help")
      tab.press("ctrl+z")
      tab.click("Close")
      @leave_field()
    }
  }
}

test "whatever is typed, undone and redone, a field shows the network's weight or the typing" {
  set_time_limit(10m)
  tab = open_tab(address_of(patterns.fern()))
  tab.click("Station A")
  var dice = random.new(each(1, 2, 3)), model = Model { versions: [5] }
  for _ in 0..120 {
    // With so few digits, the same weights keep coming back.
    model.take_step(tab, Step.all[dice.below(Step.all.size)], dice.below(4))

    // The address may only change so often.
    wait(1s)
    expect weight(tab) == model.weight()
    expect tab.value("Weight to B") == "{model.typed else model.weight()}"
  }
}
