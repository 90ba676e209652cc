import test_tabs { BrowserTab, TestColor, becomes_true, css, open_tab, wait }
import ../browsing { address_of, brightness, visit_with_gpu }
import ../patterns

with test_tabs

fn open_dialog(address: Str) -> BrowserTab {
  tab = open_tab(address)
  tab.click("Make a poster")
  tab
}

test "the button stops the tour, and the choices are kept until a reload" {
  set_time_limit(2m)
  tab = open_tab("/")
  tab.press_in("Make a poster", "enter")
  expect not tab.is_checked("Tour")
  for _ in 0..2 {
    expect tab.value("Width") == "2000" and tab.value("Height") == "2000"
    expect tab.is_checked("Dark") and tab.is_checked("Whole painting")
    tab.type("Width", "900")
    tab.type("Height", "300")
    tab.click("Clear")
    tab.click("This view")
    tab.click("Cancel")
    tab.click("Make a poster")
    expect tab.value("Width") == "900" and tab.value("Height") == "300"
    expect tab.is_checked("Clear") and tab.is_checked("This view")
    tab.reload()
    tab.click("Make a poster")
  }
}

test "the editing keys do nothing while the dialog is open" {
  set_time_limit(2m)
  tab = open_tab(address_of(patterns.triangle()))
  tab.click("Station A")
  tab.click("Make a poster")
  tab.focus("Cancel")
  for key in ["delete", "up", "n", "m", "shift+left"] { tab.press(key) }
  expect tab.address() == address_of(patterns.triangle())
  tab.press("escape")
  tab.press("delete")
  expect tab.texts(css(".name")) == ["B", "C"]
}

// The color at a share of the way across and down the preview, once that's up to date.
fn preview_at(tab: BrowserTab, x: F64, y: F64) -> TestColor {
  expect becomes_true(1s, () => tab.count(css("#preview.stale")) == 0)
  box = tab.bounding_box(css("#preview"))
  tab.color_at(css("#preview"), box.width * x, box.height * y)
}

test "the preview follows the shape, the paper and the area" {
  set_time_limit(10m)
  tab = visit_with_gpu("{address_of(patterns.triangle())}&view=0.5_0.433_0.5r")
  tab.set_frame_rate(1)
  tab.set_gpu_drawing(true)
  tab.click("Make a poster")

  // A place on the triangle's base, and one in its hole.
  expect brightness(preview_at(tab, 0.6, 0.888)) > 100
    and brightness(preview_at(tab, 0.5, 0.63)) < 45
  tab.click("White")
  expect preview_at(tab, 0.5, 0.63) == TestColor { r: 255, g: 255, b: 255, a: 255 }
  tab.type("Width", "4000")
  _ = preview_at(tab, 0, 0)
  box = tab.bounding_box(css("#preview"))
  expect box.width == 2 * box.height

  // The base is blue on the left. But the view is of B's part, which is pink all along.
  expect preview_at(tab, 0.35, 0.947).b > preview_at(tab, 0.35, 0.947).r + 40
  tab.click("This view")
  expect preview_at(tab, 0.35, 0.864).r > preview_at(tab, 0.35, 0.864).g + 40
}
