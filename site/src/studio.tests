// Opening a pattern, and adding a station.
import test_tabs
import ./browsing { chosen, next_counts, open_at, open_running_fern, weights_from }

with test_tabs

test "opening a pattern with fewer stations loses no tokens, and the last station gets them all" {
  set_time_limit(5m)
  tab = open_running_fern()
  tab.click("Dragon")
  expect next_counts(tab).size == 2
  tab.click("Station A")
  tab.click("Remove")
  expect next_counts(tab) == [100_000]
}

test "a new station is chosen, and gets a small share of the traffic from each" {
  set_time_limit(2m)
  tab = open_at(patterns.fern())
  tab.click("Add a station")
  expect chosen(tab) == ["E"]
  expect tab.address().split('_').list()[4] == "-5908.-1046.2303.974.-974.2303.308.40.5.1.5.2.0.0.0"
  for from in ["A", "B", "C", "D", "E"] { expect weights_from(tab, from) == "40 5 1 5 2" }
}
