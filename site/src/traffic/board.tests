import shading { vec2 }
import test_tabs { BrowserTab, css, open_tab, wait }
import ../browsing {
  brightness, chosen, cut_in_triangle, finger_at, look_after, network_in, open_at, open_triangle,
  open_with_gpu, parts_painted, set_weights, slide_fingers, stroke, traffic_at,
}
import ../patterns { Pattern }

with test_tabs

// ## With a mouse

test "a swipe cuts a link and its parts of the painting, and a drag brings them back" {
  set_time_limit(20m)
  tab = open_with_gpu()
  tab.click("Triangle")
  chart = Chart(patterns.triangle())
  (there, back) = (chart.arc(Link { from: 0, to: 1 }), chart.arc(Link { from: 1, to: 0 }))
  cut_in_triangle(tab, 0, 1)
  look_after(tab, 4s)
  expect parts_painted(tab) == [false, false]
  expect brightness(traffic_at(tab, there.point(0.5))) < 50
  expect brightness(traffic_at(tab, back.point(0.5))) > 80

  stroke(tab, "#board", [chart.centers[0], chart.centers[1]])
  wait(400ms)
  expect parts_painted(tab) == [true, true]
  expect brightness(traffic_at(tab, there.point(0.5))) > 80
}

test "a loop is drawn by leaving a station and coming back, and a click draws nothing" {
  set_time_limit(2m)
  tab = open_triangle()
  for to in 0..3 { cut_in_triangle(tab, 2, to) }
  expect tab.texts(css(".forecast"))
    == ["Traffic will leave A and B for good. Tokens wait at C until you draw a link out."]

  station = Chart(patterns.triangle()).centers[2]
  stroke(tab, "#board", [station])
  expect tab.count(css(".weight")) == 6
  stroke(tab, "#board", [station, station + vec2(0, 35), station])
  expect tab.count(css(".weight")) == 7
  expect tab.texts(css(".forecast")) == ["Traffic will leave A and B for good."]
}

fn drag_in_fern(tab: BrowserTab, from: StationId, to: StationId) {
  centers = Chart(patterns.fern()).centers
  stroke(tab, "#board", [centers[from], centers[to]])
}

test "a new link is as light as the lightest into its station, and one that's there is just chosen" {
  set_time_limit(2m)
  tab = open_at(patterns.fern())
  set_weights(tab, "A", [40, 0])
  set_weights(tab, "C", [40, 3])
  drag_in_fern(tab, 0, 1)
  expect tab.is_visible("Of the tokens that leave A, 3 in 49 go to B.")
  expect tab.count(css("#board .selected path")) == 1
  drag_in_fern(tab, 3, 1)
  expect tab.is_visible("Of the tokens that leave D, 5 in 51 go to B.")
}

test "the only link into a station is drawn with a weight of 1" {
  set_time_limit(2m)
  tab = open_at(patterns.fern())
  for from in ["A", "B", "C", "D"] { set_weights(tab, from, [40, 0]) }
  drag_in_fern(tab, 0, 1)
  expect tab.is_visible("Of the tokens that leave A, 1 in 47 go to B.")
}

test "of more than sixteen links, only the chosen station's have their weights written" {
  set_time_limit(2m)
  tab = open_at(patterns.fern())
  tab.click("Add a station")
  expect network_in(tab).links.drawn().size == 25
  expect tab.texts(css(".weight")) == ["40", "5", "1", "5", "2"]

  // Every station has those weights, so it's their places that show whose they are.
  chart = Chart(network_in(tab))
  for to in 0..5 {
    at = chart.label_place(Link { from: 4, to })
    expect tab.count(css(".weight[x='{at.x}'][y='{at.y}']")) == 1
  }

  stroke(tab, "#board", [vec2(-95, -95)])
  expect chosen(tab) == [] and tab.count(css("#board .selected > *")) == 0
  expect tab.count(css(".weight")) == 0
  tab.click("Undo")
  expect tab.texts(css(".weight")) == List<Text>.filled_by(16, k => ["40", "5", "1", "5"][k % 4])
}

// ## With fingers

test "a second finger doesn't cut the links between the two" {
  set_time_limit(2m)
  tab = open_tab("/")
  slide_fingers(tab, "#board", [finger_at(-98, 0, right: -2), finger_at(0, 0)])
  expect tab.count(css(".weight")) == 16
}

test "fingers that stay where they land neither cut a link nor draw one" {
  set_time_limit(5m)
  tab = open_tab("/")
  tab.click("Migration")

  // No link joins these two stations, and several lie between the two corners.
  chart = Chart(Pattern.migration.network())
  places = [chart.centers[0], chart.centers[4], vec2(-95, 95), vec2(95, -95)]
  for first in places {
    for second in places {
      slide_fingers(tab, "#board", [first, second].map(at => finger_at(at.x, at.y, right: 2)))
      expect tab.attribute("Migration", "aria-pressed") == "true"
    }
  }
}

test "one finger cuts a link, even after a pinch" {
  set_time_limit(2m)
  tab = open_tab("/")
  slide_fingers(tab, "#board", [finger_at(5, 0), finger_at(10, 0)])
  slide_fingers(tab, "#board", [(vec2(0, -95), vec2(0, -35))])
  expect tab.count(css(".weight")) == 14
}
