fn transient_stations(pairs: [(StationId, StationId)]) -> List<Int> {
  var drawn = Links {}, found = List<Int>()
  for (from, to) in pairs { drawn.exits[from][to] = 1 }
  for station in 0..most_stations {
    if is_transient(drawn, station) { found.push(station) }
  }

  found
}

test "a ring keeps its traffic, and so does each of two separate rings" {
  expect transient_stations([]) == []
  expect transient_stations([(0, 1), (1, 2), (2, 0)]) == []
  expect transient_stations([(0, 1), (1, 0), (2, 3), (3, 2)]) == []
}

test "a ring with a leak is left for good, though its stations have links in" {
  expect transient_stations([(0, 0), (0, 1), (1, 0), (1, 2), (2, 2)]) == [0, 1]
}

test "everything before a dead end is left for good, until the chain is closed" {
  var chain: List<(StationId, StationId)> = [(7, 6), (6, 5), (5, 4), (4, 3), (3, 2), (2, 1), (1, 0)]
  expect transient_stations(chain) == [1, 2, 3, 4, 5, 6, 7]
  chain.push((0, 7))
  expect transient_stations(chain) == []
}
