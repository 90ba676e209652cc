import test_tabs { css, open_tab }

with test_tabs

test "a second finger doesn't cut the links between the two" {
  set_time_limit(2m)
  tab = open_tab("/")
  tab.finger_down(css("#board"), -98, 0, finger: 1)
  tab.finger_down(css("#board"), 0, 0, finger: 2)
  tab.finger_move(css("#board"), -100, 0, finger: 1)
  tab.finger_up(1)
  tab.finger_up(2)
  expect tab.count(css(".weight")) == 16
}
