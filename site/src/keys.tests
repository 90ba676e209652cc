import test_tabs { BrowserTab, css, open_tab, wait }
import ./browsing { address_of, choose_a_to_b, chosen, network_in, outlines }
import ./networks { triangle_without }
import ./patterns
import ./rules/links { StationId }
import ./words

with test_tabs

test "keys move the chosen frame, but leave a slider its arrows" {
  set_time_limit(2m)
  tab = open_tab("/")
  tab.click("Station A")
  before = outlines(tab)
  tab.press_in("Color", "right")
  expect outlines(tab) == before and tab.value("Color") == "126"
  tab.press_in("Station A", "right")
  expect outlines(tab)[0].x > before[0].x + 3 and outlines(tab)[1..] == before[1..]
}

test "the help explains the world, and lists the keys" {
  set_time_limit(2m)
  tab = open_tab("/")
  tab.click("Help")
  tab.click("Keys")
  expect tab.is_visible("How it works") and tab.is_visible("Mirror it")
  tab.click("Close")
  expect not tab.is_visible("How it works")
}

// Opens a network whose chosen station has this frame: its center, and then its two sides.
fn open_frame(numbers: [Int]) -> BrowserTab {
  written = numbers.map(number => "{number}").join(".")
  tab = open_tab("/?network=_{written}.90.0.1.0.0.0.0.0.0______")
  tab.click("Station B")
  tab
}

fn chosen_frame(tab: BrowserTab) -> List<Int> {
  wait(1s)
  frame = network_in(tab).slots[1]?.frame else panic("B is still there")
  [frame.center.x, frame.center.y, frame.across.x, frame.across.y, frame.down.x, frame.down.y]
}

test "keys move, turn, resize and mirror the chosen frame" {
  set_time_limit(2m)
  tab = open_frame([1_000, 2_000, 5_100, 0, 0, 2_550])
  results: [(Str, [Int; 6]); _] = [
    ("left", [800, 2_000, 5_100, 0, 0, 2_550]),
    ("right", [1_200, 2_000, 5_100, 0, 0, 2_550]),
    ("up", [1_000, 1_800, 5_100, 0, 0, 2_550]),
    ("down", [1_000, 2_200, 5_100, 0, 0, 2_550]),
    ("[", [1_000, 2_000, 5_098, -153, 76, 2_549]),
    ("]", [1_000, 2_000, 5_098, 153, -76, 2_549]),
    ("-", [1_000, 2_000, 5_000, 0, 0, 2_500]),
    ("=", [1_000, 2_000, 5_202, 0, 0, 2_601]),
    ("m", [1_000, 2_000, -5_100, 0, 0, 2_550]),
  ]

  for (key, expected) in results {
    tab.press(key)
    expect chosen_frame(tab) == expected
    tab.press("ctrl+z")
    tab.click("Station B")
  }
}

test "a key can't grow a frame past 96%, or move it out of reach" {
  set_time_limit(2m)
  tab = open_frame([19_700, 0, 9_400, 0, 0, 9_400])
  for key in ["=", "=", "=", "right", "right", "right"] { tab.press(key) }
  expect chosen_frame(tab) == [19_900, 0, 9_588, 0, 0, 9_588]
}

test "a key can't grow a skewed frame whose diagonal is at the limit" {
  set_time_limit(2m)
  tab = open_frame([0, 0, 6_000, 3_600, 3_600, 6_000])
  tab.press("=")
  expect chosen_frame(tab) == [0, 0, 6_000, 3_600, 3_600, 6_000]
}

test "keys turn a frame that's at the limit" {
  set_time_limit(2m)
  tab = open_frame([0, 0, 9_600, 0, 0, 9_600])
  for _ in 0..10 { tab.press("]") }

  // That's 0.3 radians, give or take each press's rounding.
  turned = chosen_frame(tab)
  for k, exact in [0, 0, 9_171, 2_837, -2_837, 9_171] { expect (turned[k] - exact).abs() <= 10 }
}

test "a frame that a key has shrunk as far as it will go can be grown again" {
  set_time_limit(5m)
  tab = open_frame([0, 0, 120, 0, 0, 120])
  for _ in 0..90 { tab.press("-") }
  expect chosen_frame(tab) == [0, 0, 100, 0, 0, 100]
  tab.press("=")
  expect chosen_frame(tab) == [0, 0, 102, 0, 0, 102]
}

test "keys flip the switches, and open the help" {
  set_time_limit(2m)
  tab = open_tab("/")
  tab.press("s")
  expect tab.is_checked("Slow motion") and tab.is_checked("Frames")
  tab.press("f")
  expect tab.is_checked("Slow motion") and not tab.is_checked("Frames")
  tab.press("?")
  expect tab.is_visible("How it works")
}

test "Delete cuts the chosen link, but leaves a station alone while its weight is being typed" {
  set_time_limit(2m)
  tab = open_tab("/")
  tab.click("Station A")
  tab.press_in("Weight to B", "delete")
  tab.type("Weight to B", "5")
  expect tab.count(css(".name")) == 4

  choose_a_to_b(tab, patterns.fern())
  tab.press("delete")
  expect tab.texts(css(".weight"))[..4] == ["40", "1", "5", "40"]
}

test "keys stretch and skew the chosen frame, as its square knobs do" {
  set_time_limit(2m)
  tab = open_frame([1_000, 2_000, 5_100, 0, 0, 2_550])
  results: [(Str, [Int; 6]); _] = [
    (",", [1_000, 2_000, 5_000, 0, 0, 2_550]),
    (".", [1_000, 2_000, 5_200, 0, 0, 2_550]),
    ("<", [1_000, 2_000, 5_100, 0, 76, 2_549]),
    (">", [1_000, 2_000, 5_100, 0, -76, 2_549]),
  ]

  for (key, expected) in results {
    tab.press(key)
    expect chosen_frame(tab) == expected
    tab.press("ctrl+z")
    tab.click("Station B")
  }
}

test "a frame that a key has narrowed as far as it will go can be widened again" {
  set_time_limit(2m)
  tab = open_frame([0, 0, 300, 0, 0, 1_600])
  for _ in 0..5 { tab.press(",") }
  expect chosen_frame(tab) == [0, 0, 100, 0, 0, 1_600]
  tab.press(".")
  expect chosen_frame(tab) == [0, 0, 200, 0, 0, 1_600]
}

test "keys look around the painting, and move no frame" {
  set_time_limit(2m)
  tab = open_tab("/")
  tab.click("Station A")
  for (key, x, y) in [("left", 1, 0), ("right", -1, 0), ("up", 0, 1), ("down", 0, -1)] {
    before = tab.bounding_box(css(".selected .edge"))
    tab.press("shift+{key}")
    after = tab.bounding_box(css(".selected .edge"))

    // The view moves by a tenth of its width, and the frames go the other way.
    step = min(tab.bounding_box(css("#easel")).width, tab.bounding_box(css("#easel")).height) / 10
    expect (after.x - before.x - F64(x) * step).abs() < 1
    expect (after.y - before.y - F64(y) * step).abs() < 1
  }

  expect tab.is_disabled("Undo")
}

// A frame is six numbers. This counts the independent ways in which the keys change them, by taking
// from each key's change whatever the earlier keys could have done.
test "the keys can change a frame in every way that it can change" {
  set_time_limit(10m)
  start = [1_000, 2_000, 5_100, 900, -400, 2_550]
  var ways = List<List<F64>>()
  for command in commands.filter(it => it.id is not :surprise | :mirror) {
    tab = open_frame(start)
    tab.press(command.keys.replace("mod", "ctrl"))
    changed = chosen_frame(tab)
    tab.close()
    var change = List.filled_by(6, k => F64(changed[k] - start[k]))
    for way in ways {
      share = overlap(change, way) / overlap(way, way)
      for k in 0..6 { change[k] -= way[k] * share }
    }

    // Anything much smaller is rounding.
    if overlap(change, change) > 20 * 20 { ways.push(change) }
  }

  expect ways.size == 6
}

fn overlap(one: [F64], other: [F64]) -> F64 { List.filled_by(6, k => one[k] * other[k]).sum() }

// ## The arrows, after a button in the panel

// The first number of a station in the address.
fn x_of(tab: BrowserTab, id: StationId) -> Int? { network_in(tab).slots[id]?.frame.center.x }

fn press_button(tab: BrowserTab, button: Str, by_key: Bool) {
  if by_key { tab.press_in(button, "enter") } else { tab.click(button) }
}

test "the arrows nudge a copy straight after Duplicate" {
  set_time_limit(2m)
  tab = open_tab("/")
  tab.click("Station A")
  press_button(tab, "Duplicate", each(false, true))
  tab.press("right")
  expect x_of(tab, 4) == 576 and x_of(tab, 0) == 376
  tab.press("shift+right")
  expect tab.address().contains("&view=")
  tab.click("Undo")
  expect x_of(tab, 4) == 376
  tab.click("Undo")
  expect x_of(tab, 4) is none
}

// Between them, these show every control. In two of them a button turns itself off, and in one
// Remove is refused.
type Panel = of_station | of_link | nearly_full | with_no_way_out

fn open_panel(panel: Panel) -> BrowserTab {
  var network = triangle_without(if panel == :with_no_way_out { [(0, 1), (0, 2)] } else { [] })
  if panel == :nearly_full {
    for _ in 0..4 { _ = network.duplicate(1) }
  }

  tab = open_tab(address_of(network))
  if panel == :of_link { choose_a_to_b(tab, network) } else { tab.click("Station A") }

  tab
}

// The places of the frames, and whether the view has moved.
fn places(tab: BrowserTab) -> (List<Int?>, Bool) {
  (List.filled_by(8, id => x_of(tab, id)), tab.address().contains("&view="))
}

test "after any button in the panel, the arrows move the chosen frame and the view" {
  set_time_limit(10m)
  (panel, by_key) = (Panel.all[each(0..Panel.all.size)], each(false, true))
  first = open_panel(panel)
  labels = first.texts(css(".inspector button"))
  first.close()
  for label in labels {
    tab = open_panel(panel)
    press_button(tab, css(".inspector button", text: label), by_key)
    (before, _) = places(tab)
    expected = List.filled_by(8, id => {
      if chosen(tab) == [words.name(id)] { before[id].map(x => x + 200) } else { before[id] }
    })

    tab.press("right")
    tab.press("shift+right")
    expect places(tab) == (expected, true)
    tab.close()
  }
}

test "each field and slider in the panel keeps the arrows for itself" {
  set_time_limit(2m)
  (panel, control, key) = each(
    (Panel.of_station, "Color", "right"),
    (Panel.of_station, "Weight to B", "up"),
    (Panel.of_link, "Weight", "right"),
  )

  tab = open_panel(panel)
  (frames, text) = (outlines(tab), tab.value(control))
  tab.press_in(control, key)
  expect tab.value(control).to_int() == text.to_int().map(number => number + 1)
  tab.press("shift+{key}")
  expect outlines(tab) == frames and not tab.address().contains("&view=")
}
