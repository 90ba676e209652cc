import test_tabs { BrowserTab, css, open_tab }
import ./browsing { stroke }

with test_tabs

fn outlines(tab: BrowserTab) -> List<(F64, F64)> {
  tab.bounding_boxes(css(".edge")).map(box => (box.x, box.width))
}

test "a whole swipe is undone and redone in one step" {
  set_time_limit(2m)
  tab = open_tab("/")
  expect tab.is_disabled("Undo")
  stroke(tab, "#board", [vec2(0, -95), vec2(0, -55), vec2(0, -35)])
  expect tab.count(css(".weight")) == 14
  tab.press("ctrl+z")
  expect tab.count(css(".weight")) == 16 and tab.is_disabled("Undo")
  tab.click("Redo")
  expect tab.count(css(".weight")) == 14 and tab.is_disabled("Redo")
}

test "opening a pattern can be undone" {
  tab = open_tab("/")
  tab.click("Station B")
  tab.press("delete")
  tab.click("Dragon")
  tab.click("Undo")
  expect tab.texts(css(".name")) == ["A", "C", "D"]
}

test "keys move the chosen frame, but leave a slider its arrows" {
  set_time_limit(2m)
  tab = open_tab("/")
  tab.click("Station A")
  before = outlines(tab)
  tab.press_in("Color", "right")
  expect outlines(tab) == before and tab.value("Color") == "126"
  tab.press_in("Station A", "right")
  expect outlines(tab)[0].0 > before[0].0 + 3 and outlines(tab)[1..] == before[1..]
}

test "the help explains the world, and lists the keys" {
  tab = open_tab("/")
  tab.click("Help")
  tab.click("Keys")
  expect tab.is_visible("How it works") and tab.is_visible("Mirror it")
  tab.click("Close")
  expect not tab.is_visible("How it works")
}
