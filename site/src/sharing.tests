import shading { vec2 }
import test_tabs { BrowserTab, css, open_blank_tab, open_tab, wait }
import ./browsing { address_of, hold, open_triangle, open_with_gpu, stroke }
import ./networks { split_triangle }
import ./patterns { Pattern }

with test_tabs

test "a changed network outlasts a reload, and its address can be copied" {
  set_time_limit(2m)
  tab = open_tab("/")
  tab.click("Station B")
  tab.click("Remove")
  wait(1s)
  tab.reload()
  expect tab.texts(css(".name")) == ["A", "C", "D"]
  expect tab.is_disabled("Undo") and not tab.is_checked("Tour")
  tab.click("Copy this pattern's address")
  expect (tab.copied() else "").ends_with(tab.address())
}

test "the address follows a change while the tokens are running" {
  set_time_limit(5m)
  tab = open_with_gpu()
  tab.click("Dragon")
  wait(1s)
  expect tab.address() == "/?network={recipe.write(Pattern.dragon.network())}"
}

test "an address whose station grows is refused" {
  set_time_limit(2m)
  tab = open_tab("/?network=0.0.12000.0.0.5000.90.1.0.0.0.0.0.0.0_______")
  expect tab.is_visible("The network in this address couldn't be read.")
  expect tab.count(css(".name")) == 4
}

test "an address that's cut short after a station is refused" {
  set_time_limit(2m)
  stations = recipe.write(Pattern.fern.network()).split('_').list().map(slot => "{slot}")
  tab = open_tab("/?network={stations[..2].join("_")}")
  expect tab.is_visible("The network in this address couldn't be read.")
}

test "a change that's made just before the tour starts outlasts a reload" {
  set_time_limit(2m)
  tab = open_tab("/")
  tab.click("Dragon")
  tab.click("Station A")
  wait(1s)
  tab.type("Weight to B", "7")
  tab.click("Tour")
  wait(5s)
  tab.reload()
  expect tab.texts(css(".weight")) == ["1", "7", "1", "1"]
}

test "an edit reaches the address, whichever switch follows it and however soon" {
  set_time_limit(2m)
  tab = open_tab("/")
  tab.click("Dragon")
  wait(each(0ms, 250ms, 499ms, 1s))
  tab.click(settings.Switch.all[each(0..settings.Switch.all.size)].label)
  wait(1s)
  expect tab.address() == "/?network={recipe.write(Pattern.dragon.network())}"
}

test "the tour's own patterns stay out of the address" {
  set_time_limit(5m)
  tab = open_with_gpu(is_touring: true)
  tab.set_frame_rate(1)
  wait(16s)
  expect tab.is_visible(Pattern.triangle.caption) and tab.address() == "/"
}

test "a nudge outlasts a reload that follows it at once" {
  set_time_limit(2m)
  tab = open_tab(address_of(patterns.triangle()))
  tab.click("Station A")
  before = tab.attribute(css(".frame.selected .edge"), "points")
  tab.press("left")
  nudged = tab.attribute(css(".frame.selected .edge"), "points")
  tab.reload()
  tab.click("Station A")
  expect nudged != before and tab.attribute(css(".frame.selected .edge"), "points") == nudged
}

type Gesture =
  | tap_key
  | hold_key
  | hold_slider_key
  | many_taps
  | enter_weight
  | leave_weight
  | drag_frame
  | interrupt_drag
  | drag_slider
  | swipe
  | add
  | remove
  | pattern
  | undo

fn make(tab: BrowserTab, gesture: Gesture) {
  match gesture {
    :tap_key => tab.press("left")
    :hold_key => hold(tab, "]", 5)
    :hold_slider_key => {
      tab.focus("Color")
      hold(tab, "right", 5)
    }

    :many_taps => for _ in 0..5 {
      wait(150ms)
      tab.press("]")
    }

    :enter_weight => {
      tab.type("Weight to B", "7")
      tab.press("enter")
    }

    :leave_weight => {
      tab.type("Weight to B", "7")
      tab.click("Tour")
    }

    :drag_frame => stroke(tab, "#easel", [vec2(0, -40), vec2(10, -40), vec2(20, -40)])
    :interrupt_drag => {
      tab.finger_down(css("#easel"), 0, -40)
      tab.finger_move(css("#easel"), 30, -40)
      tab.cancel_touch()
    }

    :drag_slider => stroke(tab, ".hue input", [vec2(60, 8), vec2(80, 8), vec2(100, 8)])
    :swipe => stroke(tab, "#board", [vec2(-70, -40), vec2(0, 0)])
    :add => tab.click("Add a station")
    :remove => tab.click("Remove")
    :pattern => tab.click("Dragon")
    :undo => tab.click("Undo")
  }
}

// Returns the address that a reload finds, this long after the gesture.
fn address_after(gesture: Gesture, delay: Duration) -> Text {
  tab = open_triangle(choosing: "A")
  wait(1s)
  make(tab, gesture)
  wait(delay)
  tab.reload()
  address = tab.address()
  tab.close()
  address
}

test "every kind of edit is in the address as soon as its gesture ends" {
  set_time_limit(10m)
  gesture = Gesture.all[each(0..Gesture.all.size)]
  settled = address_after(gesture, 10s)
  expect settled != address_of(patterns.triangle())
  expect address_after(gesture, 0s) == settled
}

// A real browser would make the last change wait, if all these had gone before it.
test "a held key or a drag doesn't change the address at every step" {
  set_time_limit(2m)
  tab = open_tab(address_of(patterns.triangle()))
  tab.click("Station A")
  for (target, key) in [("Station A", "]"), ("Color", "right")] {
    tab.focus(target)
    tab.key_down(key)
    address = tab.address()
    for _ in 0..5 { tab.key_repeat(key) }
    expect tab.address() == address
    tab.key_up(key)
    expect tab.address() != address
  }

  before = tab.address()
  tab.point_at(css("#easel"), 0, -40)
  tab.pointer_down()
  tab.point_at(css("#easel"), 20, -40)
  expect tab.address() == before
  wait(600ms)
  expect tab.address() != before
}

test "an address is read before it's written, even if the tour never starts" {
  set_time_limit(2m)
  tab = open_blank_tab()
  tab.set_reduced_motion(true)
  tab.visit(address_of(patterns.triangle()))
  expect tab.count(css(".name")) == 3 and tab.address() == address_of(patterns.triangle())
}

test "an address that's cut short is refused, even if no link leads to the part that's lost" {
  set_time_limit(2m)
  [a, b, ..] = address_of(split_triangle()).split('_').list() else panic("it has eight slots")
  tab = open_tab("{a}_{b}")
  expect tab.is_visible("The network in this address couldn't be read.")
}
