import test_tabs { css, open_tab, wait }
import ./browsing { address_of, look_after, open_with_gpu }
import ./patterns { Pattern }

with test_tabs

test "a changed network outlasts a reload, and its address can be copied" {
  set_time_limit(2m)
  tab = open_tab("/")
  tab.click("Station B")
  tab.click("Remove")
  wait(1s)
  tab.reload()
  expect tab.texts(css(".name")) == ["A", "C", "D"]
  expect tab.is_disabled("Undo") and not tab.is_checked("Tour")
  tab.click("Copy this pattern's address")
  expect (tab.copied() else "").ends_with(tab.address())
}

test "the address follows a change while the tokens are running" {
  set_time_limit(5m)
  tab = open_with_gpu()
  tab.click("Dragon")
  wait(1s)
  expect tab.address() == "/?network={recipe.write(Pattern.dragon.network())}"
}

test "an address whose station grows is refused" {
  tab = open_tab("/?network=0.0.12000.0.0.5000.90.1.0.0.0.0.0.0.0")
  expect tab.is_visible("The network in this address couldn't be read.")
  expect tab.count(css(".name")) == 4
}

test "the painting can be saved as a picture" {
  set_time_limit(5m)
  tab = open_with_gpu()
  look_after(tab, 200ms)
  tab.click("Save the picture")
  wait(300ms)
  [file] = tab.downloads() else panic("there should be one download")

  // A blank picture would be only a few kilobytes.
  expect file.name == "hops.png" and file.body[1..4] == "PNG".bytes and file.body.size > 40_000
}

test "an address that's cut short after a station is refused" {
  stations = recipe.write(Pattern.fern.network()).split('_').list().map(slot => "{slot}")
  tab = open_tab("/?network={stations[..2].join("_")}")
  expect tab.is_visible("The network in this address couldn't be read.")
}

test "a change that's made just before the tour starts outlasts a reload" {
  tab = open_tab("/")
  tab.click("Dragon")
  tab.click("Station A")
  wait(1s)
  tab.type("Weight to B", "7")
  tab.click("Tour")
  wait(5s)
  tab.reload()
  expect tab.texts(css(".weight")) == ["1", "7", "1", "1"]
}

test "an edit reaches the address, whichever switch follows it and however soon" {
  tab = open_tab("/")
  tab.click("Dragon")
  wait(each(0ms, 250ms, 499ms, 1s))
  tab.click(settings.Switch.all[each(0..settings.Switch.all.size)].label)
  wait(1s)
  expect tab.address() == "/?network={recipe.write(Pattern.dragon.network())}"
}

test "the tour's own patterns stay out of the address" {
  set_time_limit(5m)
  tab = open_with_gpu(is_touring: true)
  tab.set_frame_rate(1)
  wait(16s)
  expect tab.is_visible(Pattern.triangle.caption) and tab.address() == "/"
}

test "a nudge outlasts a reload that follows it at once" {
  tab = open_tab(address_of(patterns.triangle()))
  tab.click("Station A")
  before = tab.attribute(css(".frame.selected .edge"), "points")
  tab.press("left")
  nudged = tab.attribute(css(".frame.selected .edge"), "points")
  tab.reload()
  tab.click("Station A")
  expect nudged != before and tab.attribute(css(".frame.selected .edge"), "points") == nudged
}
