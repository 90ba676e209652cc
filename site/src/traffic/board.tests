import shading { vec2 }
import test_tabs { css, open_tab }
import ../browsing { finger_at, slide_fingers }
import ../patterns { Pattern }

with test_tabs

test "a second finger doesn't cut the links between the two" {
  set_time_limit(2m)
  tab = open_tab("/")
  slide_fingers(tab, "#board", [finger_at(-98, 0, right: -2), finger_at(0, 0)])
  expect tab.count(css(".weight")) == 16
}

test "fingers that stay where they land neither cut a link nor draw one" {
  set_time_limit(5m)
  tab = open_tab("/")
  tab.click("Migration")

  // No link joins these two stations, and several lie between the two corners.
  chart = Chart(Pattern.migration.network())
  places = [chart.centers[0], chart.centers[4], vec2(-95, 95), vec2(95, -95)]
  for first in places {
    for second in places {
      slide_fingers(tab, "#board", [first, second].map(at => finger_at(at.x, at.y, right: 2)))
      expect tab.attribute("Migration", "aria-pressed") == "true"
    }
  }
}

test "one finger cuts a link, even after a pinch" {
  set_time_limit(2m)
  tab = open_tab("/")
  slide_fingers(tab, "#board", [finger_at(5, 0), finger_at(10, 0)])
  slide_fingers(tab, "#board", [(vec2(0, -95), vec2(0, -35))])
  expect tab.count(css(".weight")) == 14
}
