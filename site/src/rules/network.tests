import ./frame { Point }

fn unlinked(count: Int) -> Network {
  middle = Point { x: 0, y: 0 }
  station = Station {
    frame: Frame.checked(middle, middle, middle) else panic("it shrinks"),
    hue: 0,
  }

  var network = Network(0, station)
  for id in 1..count { network.put(id, station) }
  network
}

test "a link needs a station at each end" {
  var network = unlinked(2)
  for (from, to) in [(0, 1), (0, 2), (2, 1)] { network.set_weight(Link { from, to }, 3) }
  expect network.links.drawn() == [Link { from: 0, to: 1 }]
}

test "a loop isn't a way out of a station" {
  var network = unlinked(2)
  network.set_weight(Link { from: 0, to: 0 }, 5)
  expect network.remove(0) is none
}

test "removing a station cuts its links, and frees its slot" {
  var network = unlinked(8)
  expect network.free_slot() is none
  for (from, to) in [(0, 1), (1, 1), (1, 2), (2, 0)] { network.set_weight(Link { from, to }, 1) }
  ways_out = network.remove(1) else panic("it has a way out")
  expect ways_out.exits[1] == [0, 0, 1, 0, 0, 0, 0, 0]
  expect network.links.drawn() == [Link { from: 2, to: 0 }]
  expect network.free_slot() == 1
}

test "a twin takes the first free slot, and a loop becomes a loop at each and a link each way" {
  var network = unlinked(3)
  for (from, to, weight) in [(0, 1, 1), (1, 2, 6), (2, 1, 3), (2, 2, 4)] {
    network.set_weight(Link { from, to }, weight)
  }

  expect network.remove(0) is not none
  expect network.duplicate(2) == 0
  expect network.slots[0] == network.slots[2]
  expect network.links.exits[..3].map(exits => (exits[0], exits[1], exits[2]))
    == [(2, 3, 2), (3, 0, 3), (2, 3, 2)]
}

test "there's no twin of an empty slot, or of one station in eight" {
  (count, original) = each((2, 5), (8, 0))
  var network = unlinked(count)
  expect network.duplicate(original) is none and network == unlinked(count)
}
