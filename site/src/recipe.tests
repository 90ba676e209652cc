import ./patterns
import ./surprise

test "a network comes back as it was, even with an empty slot" (seed: u32) {
  set_time_limit(2m)
  var network = surprise.invent(seed)
  expect parse(write(network)) == network
  expect network.remove(0) is not none
  expect parse(write(network)) == network
}

test "text that breaks a rule is refused" {
  good = "0.0.5000.0.0.5000.90.1.0.0.0.0.0.0.0_______"
  expect parse(good) is not none
  expect parse(good.replace("5000", "10000")) is none
  expect parse(good.replace(".90.", ".360.")) is none
  expect parse(good.replace(".1.", ".-1.")) is none
  expect parse(good.replace(".1.", ".x.")) is none
  expect parse(good.replace(".0_", ".0.0_")) is none
  expect parse("________{good}") is none
  expect parse("") is none and parse("_______") is none
}

test "text is only accepted if the network has all that it says" (rows: [[Bool; 3]?; 3]) {
  slots = rows.map(row => {
    weights = (row else return "").map(is_linked => if is_linked { "7" } else { "0" })
    "0.0.5000.0.0.5000.90.{weights.join(".")}.0.0.0.0.0"
  })

  text = "{slots.join("_")}_____"
  if parse(text) is some(network) { expect write(network) == text }
}

test "an address that has lost the underscores at its end is refused" {
  text = write(patterns.fern())
  expect text.ends_with(".0____") and parse(text.first_bytes(text.size - each(1..=4))) is none
}

// Each station has only a loop, so no link gives away that another is missing.
test "wherever an address is cut, it's refused, unless just H or its last digit is lost" (
  loops: [Weight?; most_stations],
) {
  set_time_limit(2m)
  slots = List.filled_by(most_stations, id => {
    weight = loops[id] else return ""
    weights = List.filled_by(most_stations, to => if to == id { "{weight}" } else { "0" })
    "0.0.5000.0.0.5000.90.{weights.join(".")}"
  })

  text = slots.join("_")
  expect (parse(text) is none) == loops.all(weight => weight is none)
  for size in 0..text.size {
    loses_just_h = size == text.size - slots[7].size
    loses_a_digit = size == text.size - 1 and (loops[7] else 0) >= 10
    if not loses_just_h and not loses_a_digit { expect parse(text.first_bytes(size)) is none }
  }
}
