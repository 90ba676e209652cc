import test_tabs { BoundingBox, css, open_tab }
import ./browsing { is_inside }

with test_tabs

test "every pattern is wholly in sight, and clear of the other buttons" {
  set_time_limit(2m)
  tab = open_tab("/")
  for width in [320, 390, 700, 701, 900, 1120, 1121, 1280] {
    tab.resize(width, 600)
    header = tab.bounding_box(css("header"))
    expect is_inside(header, BoundingBox { x: 0, y: 0, width: F64(width), height: 150 })
    row = tab.bounding_box(css(".patterns"))
    expect Pattern.all.all(pattern => is_inside(tab.bounding_box(pattern.title), row))
    buttons = tab.bounding_boxes(css("header button"))
    for k, button in buttons {
      expect is_inside(button, header) and not buttons[..k].any(other => other.overlaps(button))
    }
  }
}
