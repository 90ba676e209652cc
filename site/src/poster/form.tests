import test_tabs { BoundingBox, BrowserTab, TestColor, becomes_true, css, open_tab, role, wait }
import ../browsing { address_of, brightness, is_inside, look_after, paint_at, visit_with_gpu }
import ../networks { triangle_without }
import ../patterns
import ../rules/links { StationId }

with test_tabs

fn open_dialog(address: Str) -> BrowserTab {
  tab = open_tab(address)
  tab.click("Make a poster")
  tab
}

test "the button stops the tour, and the choices are kept until a reload" {
  set_time_limit(2m)
  tab = open_tab("/")
  tab.press_in("Make a poster", "enter")
  expect not tab.is_checked("Tour")
  for _ in 0..2 {
    expect tab.value("Width") == "2000" and tab.value("Height") == "2000"
    expect tab.is_checked("Dark") and tab.is_checked("Whole painting")
    tab.type("Width", "900")
    tab.type("Height", "300")
    tab.click("Clear")
    tab.click("This view")
    tab.click("Cancel")
    tab.click("Make a poster")
    expect tab.value("Width") == "900" and tab.value("Height") == "300"
    expect tab.is_checked("Clear") and tab.is_checked("This view")
    tab.reload()
    tab.click("Make a poster")
  }
}

test "the editing keys do nothing while the dialog is open" {
  set_time_limit(2m)
  tab = open_tab(address_of(patterns.triangle()))
  tab.click("Station A")
  tab.click("Make a poster")
  tab.focus("Cancel")
  for key in ["delete", "up", "n", "m", "shift+left"] { tab.press(key) }
  expect tab.address() == address_of(patterns.triangle())
  tab.press("escape")
  tab.press("delete")
  expect tab.texts(css(".name")) == ["B", "C"]
}

// The color at a share of the way across and down the preview, once that's up to date.
fn preview_at(tab: BrowserTab, x: F64, y: F64) -> TestColor {
  expect becomes_true(1s, () => tab.count(css("#preview.stale")) == 0)
  box = tab.bounding_box(css("#preview"))
  tab.color_at(css("#preview"), box.width * x, box.height * y)
}

test "the preview follows the shape, the paper and the area" {
  set_time_limit(10m)
  tab = visit_with_gpu("{address_of(patterns.triangle())}&view=0.5_0.433_0.5r")
  tab.set_frame_rate(1)
  tab.set_gpu_drawing(true)
  tab.click("Make a poster")

  // A place on the triangle's base, and one in its hole.
  expect brightness(preview_at(tab, 0.6, 0.888)) > 100
    and brightness(preview_at(tab, 0.5, 0.63)) < 45
  tab.click("White")
  expect preview_at(tab, 0.5, 0.63) == TestColor { r: 255, g: 255, b: 255, a: 255 }
  tab.type("Width", "4000")
  _ = preview_at(tab, 0, 0)
  box = tab.bounding_box(css("#preview"))
  expect box.width == 2 * box.height

  // The base is blue on the left. But the view is of B's part, which is pink all along.
  expect preview_at(tab, 0.35, 0.947).b > preview_at(tab, 0.35, 0.947).r + 40
  tab.click("This view")
  expect preview_at(tab, 0.35, 0.864).r > preview_at(tab, 0.35, 0.864).g + 40
}

test "a size that isn't a whole number from 200 to 4000 gets a message, and can't be saved" {
  set_time_limit(10m)
  tab = visit_with_gpu(address_of(patterns.triangle()))
  tab.set_frame_rate(1)
  tab.click("Make a poster")
  for side in ["Width", "Height"] {
    message = "{side} must be a whole number from 200 to 4000."
    for typed in ["199", "4001", "500.5", ""] {
      tab.type(side, typed)
      tab.press("enter")
      expect tab.is_visible(message) and tab.is_disabled("Save") and tab.count(css("progress")) == 0
    }

    tab.type(side, "200")
    expect not tab.is_visible(message) and tab.is_enabled("Save")
  }
}

test "with no lasting painting, Save is off and the dialog says why" {
  set_time_limit(5m)
  cuts: List<(StationId, StationId)> = List.filled_by(9, k => (k / 3, k % 3))
  tab = visit_with_gpu(address_of(triangle_without(cuts)))
  tab.click("Make a poster")
  for chosen in ["This view", "Whole painting"] {
    tab.click(chosen)
    expect tab.is_disabled("Save")
    expect tab.texts(css("dialog p"))
      == ["Every token ends up waiting, so nothing is painted. Draw a link out."]
  }
}

type Ending = escape | cancel | lose_gpu

test "Escape, Cancel or a lost GPU ends a large poster with no file, and the painting goes on" {
  set_time_limit(20m)
  tab = visit_with_gpu(address_of(patterns.triangle()))
  tab.click("Station A")
  tab.click("Make a poster")
  for side in ["Width", "Height"] { tab.type(side, "4000") }
  tab.click("Save")
  before = tab.texts(css(".news"))
  wait(10ms)
  expect tab.is_visible(role(:progressbar)) and tab.texts(css(".news")) != before

  // Save has just been disabled, so the focus is nowhere in the dialog.
  tab.press("delete")
  match each(Ending.escape, :cancel, :lose_gpu) {
    :escape => tab.press("escape")
    :cancel => tab.click("Cancel")
    :lose_gpu => {
      tab.lose_gpu(missing_for: 100ms)
      expect becomes_true(1s, () => tab.is_visible("The GPU was lost, so no poster was saved."))
      expect tab.is_disabled("Save")
      expect becomes_true(5s, () => tab.is_enabled("Save"))
      tab.click("Cancel")
    }
  }

  // That's longer than the rest of the poster would have taken.
  look_after(tab, 2s)
  expect tab.downloads().is_empty() and tab.count(css("dialog")) == 0
  expect brightness(paint_at(tab, 0.12, -0.653)) > 80 and tab.is_visible("100,000 tokens")
  expect tab.address() == address_of(patterns.triangle()) and tab.is_disabled("Undo")
}

test "each choice, the preview and Save are in sight on a phone, even with two messages" {
  set_time_limit(2m)
  tab = open_dialog("/")
  (width, height) = each((390, 760), (900, 600), (1280, 760))
  tab.resize(width, height)
  for side in ["Width", "Height"] { tab.type(side, "1") }
  whole = tab.bounding_box(css("dialog"))
  expect is_inside(whole, BoundingBox { x: 0, y: 0, width: F64(width), height: F64(height) })
  parts = tab.bounding_boxes(css("dialog :is(.preview, label, small, button)"))
  expect parts.size == 12 and parts.all(part => is_inside(part, whole))
}
