// Writes a network as a line of text for an address, and reads it back. Slots are separated by "_".
// A station is its frame's six coordinates, its hue and its eight weights, separated by ".".
import ./rules/frame { Coordinate, Frame, Point }
import ./rules/links { Link, StationId, Weight, most_stations }
import ./rules/network { Hue, Network, Station }

const first_weight = 7

pub fn write(network: Network) -> Text {
  List.filled_by(most_stations, id => write_slot(network, id)).join("_")
}

fn write_slot(network: Network, id: StationId) -> Text {
  station = network.slots[id] else return ""
  points = [station.frame.center, station.frame.across, station.frame.down]
  weights = network.links.exits[id].map(weight => "{weight}")
  (points.map(point => "{point.x}.{point.y}") + ["{station.hue}"] + weights).join(".")
}

// Returns none if the text is damaged, or has a station that doesn't shrink. Too few slots are
// damage too, and so is a link to an empty one, since each shows that a station may be missing.
pub fn parse(text: Str) -> Network? {
  slots = text.split('_').list()
  if slots.size < most_stations { return none }

  var rows = List<(StationId, List<Int>)>()
  for id, slot in slots {
    if not slot.is_empty() { rows.push((try StationId.of(id), try parse_numbers(slot))) }
  }

  (first_id, first_numbers) = try rows.first()
  var network = Network(first_id, try to_station(first_numbers))
  for (id, numbers) in rows { network.put(id, try to_station(numbers)) }
  for (from, numbers) in rows {
    for to, weight in numbers[first_weight..] {
      if weight != 0 and not network.has(to) { return none }
      network.set_weight(Link { from, to }, try Weight.of(weight))
    }
  }

  network
}

fn parse_numbers(slot: Str) -> List<Int>? {
  var numbers = List<Int>()
  for word in slot.split('.') { numbers.push(try word.to_int()) }
  if numbers.size == first_weight + most_stations { numbers } else { none }
}

fn to_station(numbers: [Int]) -> Station? {
  frame =
    Frame.checked(try point_at(numbers, 0), try point_at(numbers, 2), try point_at(numbers, 4))
  Station { frame: try frame, hue: try Hue.of(numbers[6]) }
}

fn point_at(numbers: [Int], index: Int) -> Point? {
  Point { x: try Coordinate.of(numbers[index]), y: try Coordinate.of(numbers[index + 1]) }
}
