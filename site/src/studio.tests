// Opening a pattern.
import test_tabs
import ./browsing { next_counts, open_running_fern }

with test_tabs

test "opening a pattern with fewer stations loses no tokens, and the last station gets them all" {
  set_time_limit(5m)
  tab = open_running_fern()
  tab.click("Dragon")
  expect next_counts(tab).size == 2
  tab.click("Station A")
  tab.click("Remove")
  expect next_counts(tab) == [100_000]
}
