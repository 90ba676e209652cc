import shading { vec2 }
import test_tabs { css, open_tab }
import ../patterns { Pattern }

with test_tabs

test "a second finger doesn't cut the links between the two" {
  set_time_limit(2m)
  tab = open_tab("/")
  tab.finger_down(css("#board"), -98, 0, finger: 1)
  tab.finger_down(css("#board"), 0, 0, finger: 2)
  tab.finger_move(css("#board"), -100, 0, finger: 1)
  tab.finger_up(1)
  tab.finger_up(2)
  expect tab.count(css(".weight")) == 16
}

test "fingers that stay where they land neither cut a link nor draw one" {
  set_time_limit(5m)
  tab = open_tab("/")
  tab.click("Migration")

  // No link joins these two stations, and several lie between the two corners.
  chart = Chart(Pattern.migration.network())
  places = [chart.centers[0], chart.centers[4], vec2(-95, 95), vec2(95, -95)]
  for first in places {
    for second in places {
      for k, at in [first, second] { tab.finger_down(css("#board"), at.x, at.y, finger: k + 1) }
      for k, at in [first, second] {
        tab.finger_move(css("#board"), at.x + 2, at.y, finger: k + 1)
      }

      for finger in 1..=2 { tab.finger_up(finger) }
      expect tab.attribute("Migration", "aria-pressed") == "true"
    }
  }
}

test "one finger cuts a link, even after a pinch" {
  set_time_limit(2m)
  tab = open_tab("/")
  for finger in 1..=2 {
    tab.finger_down(css("#board"), F32(finger) * 5, 0, finger: finger)
  }

  for finger in 1..=2 { tab.finger_up(finger) }
  tab.finger_down(css("#board"), 0, -95)
  tab.finger_move(css("#board"), 0, -35)
  tab.finger_up()
  expect tab.count(css(".weight")) == 14
}
