// Where the tokens are after an Undo, and after a station has vanished from under them.
import test_tabs { BrowserTab, becomes_true, css, wait }
import ./browsing { address_of, counts, next_counts, open_with_gpu, set_weights, visit_with_gpu }
import ./networks { split_triangle }

with test_tabs

// Returns once the fern's four stations all have tokens.
fn open_fern() -> BrowserTab {
  tab = open_with_gpu()
  tab.set_frame_rate(4)
  expect next_counts(tab).count(tokens => tokens > 1_000) == 4
  tab
}

fn remove(tab: BrowserTab, station: Str) {
  tab.click("Station {station}")
  tab.click("Remove")
}

test "undoing a new station loses none of its tokens" {
  set_time_limit(5m)
  tab = open_fern()
  tab.click("Add a station")
  expect next_counts(tab)[4] > 1_000
  tab.click("Undo")
  expect next_counts(tab).size == 4
}

test "redoing a removal loses no tokens" {
  set_time_limit(5m)
  tab = open_fern()
  remove(tab, "B")
  tab.click("Undo")
  expect next_counts(tab)[1] > 5_000
  tab.click("Redo")
  expect next_counts(tab).size == 3
}

test "opening a pattern with fewer stations loses no tokens, and the last station gets them all" {
  set_time_limit(5m)
  tab = open_fern()
  tab.click("Dragon")
  expect next_counts(tab).size == 2
  remove(tab, "A")
  expect next_counts(tab) == [100_000]
}

test "undoing and redoing a nudge and a weight leaves drained stations empty" {
  set_time_limit(5m)
  tab = open_with_gpu()
  tab.click("Migration")
  tab.click("Station C")
  tab.type("Weight to D", "99")
  tab.press("enter")
  expect becomes_true(30s, () => counts(tab)[..3] == [0, 0, 0])

  tab.click("Station D")
  tab.press("left")
  for (button, weight) in [("Undo", "99"), ("Undo", "1"), ("Redo", "99"), ("Redo", "99")] {
    tab.click(button)
    expect next_counts(tab)[..3] == [0, 0, 0]
    expect tab.texts(css(".weight"))[9] == weight
  }
}

test "undoing a new link starts a new run" {
  set_time_limit(5m)
  tab = visit_with_gpu(address_of(split_triangle()))
  expect next_counts(tab)[2] == 33_333
  set_weights(tab, "A", [1, 1, 1])
  expect becomes_true(30s, () => counts(tab)[2] == 100_000)
  tab.click("Undo")
  census = next_counts(tab)
  expect census[2] == 33_333 and census[0] + census[1] == 66_667
}
