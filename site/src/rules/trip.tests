fn hop_from(station: StationId, drawn: Links, roll: u32) -> Trip {
  var trip = Trip(station)
  trip.hop(drawn, roll)
  trip
}

test "rolls are shared out by weight" {
  var drawn = Links {}
  drawn.exits[2] = [1, 0, 3, 0, 0, 0, 0, 2]
  ends: List<Int> = List.filled_by(7, roll => hop_from(2, drawn, u32(roll)).to)
  expect ends == [0, 2, 2, 2, 7, 7, 0]
}

test "a token waits at a dead end until a link is drawn" (roll: u32) {
  var drawn = Links {}
  drawn.exits[0][5] = 1
  var trip = hop_from(5, drawn, roll)
  expect trip == Trip { from: 5, to: 5, is_waiting: true }

  drawn.exits[5][1] = 1
  trip.hop(drawn, roll)
  expect trip == Trip { from: 5, to: 1, is_waiting: false }
}
