import test_tabs { css, open_blank_tab, open_tab, wait }

with test_tabs

test "the first screen paints a green fern on dark paper" {
  set_time_limit(2m)
  tab = open_blank_tab()
  tab.add_gpu()
  tab.resize(220, 220)
  tab.visit("/")
  wait(300ms)
  leaf = tab.color_at(css("#painting"), 132.0, 50.0)
  expect leaf.g > 120 and leaf.g > leaf.b
  expect tab.color_at(css("#painting"), 20.0, 20.0).g < 25
}

test "a browser without WebGPU is told so" {
  expect open_tab("/").is_visible("This page needs WebGPU.")
}
