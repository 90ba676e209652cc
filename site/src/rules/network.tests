import ./frame { Point }

fn unlinked(count: Int) -> Network {
  middle = Point { x: 0, y: 0 }
  station = Station {
    frame: Frame.checked(middle, middle, middle) else panic("it shrinks"),
    hue: 0,
  }

  var network = Network(0, station)
  for id in 1..count { network.put(id, station) }
  network
}

test "a link needs a station at each end" {
  var network = unlinked(2)
  for (from, to) in [(0, 1), (0, 2), (2, 1)] { network.set_weight(Link { from, to }, 3) }
  expect network.links.drawn() == [Link { from: 0, to: 1 }]
}

test "a loop isn't a way out of a station" {
  var network = unlinked(2)
  network.set_weight(Link { from: 0, to: 0 }, 5)
  expect network.remove(0) is none
}

test "removing a station cuts its links, and frees its slot" {
  var network = unlinked(8)
  expect network.free_slot() is none
  for (from, to) in [(0, 1), (1, 1), (1, 2), (2, 0)] { network.set_weight(Link { from, to }, 1) }
  ways_out = network.remove(1) else panic("it has a way out")
  expect ways_out.exits[1] == [0, 0, 1, 0, 0, 0, 0, 0]
  expect network.links.drawn() == [Link { from: 2, to: 0 }]
  expect network.free_slot() == 1
}
