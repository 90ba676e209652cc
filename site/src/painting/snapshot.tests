import test_tabs { wait }
import ../browsing { look_after, open_with_gpu }

with test_tabs

test "the painting can be saved as a picture" {
  set_time_limit(5m)
  tab = open_with_gpu()
  look_after(tab, 200ms)
  tab.click("Save the picture")
  wait(300ms)
  [file] = tab.downloads() else panic("there should be one download")

  // A blank picture would be only a few kilobytes.
  expect file.name == "hops.png" and file.body[1..4] == "PNG".bytes and file.body.size > 40_000
}
