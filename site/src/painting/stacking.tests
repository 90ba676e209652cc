import shading { vec2 }
import ../assembly { Part, assemble }
import ../patterns { Pattern }

// Which of a large frame and this one is on top, while each of them is chosen.
fn tops(other: Part) -> List<StationId> {
  network = assemble([(Affine.square(vec2(0, 0), 0.8), 90), other], (_, _) => 1)
  [0, 1].map(chosen => with_chosen(network, chosen)[1])
}

test "the chosen one of two copies is on top, even once one has been changed" {
  same = Affine.square(vec2(0, 0), 0.8)
  expect tops((same, 90)) == [0, 1]
  expect tops((Affine { ..same, across: -same.across }, 200)) == [0, 1]
  expect tops((Affine.square(vec2(0, 0), 0.95, angle: 0.3), 200)) == [0, 1]
  expect tops((Affine.square(vec2(0.2, 0), 0.5, angle: 0.3), 90)) == [0, 1]
}

test "a stranger or a far smaller copy stays on top of a larger frame" {
  expect tops((Affine.square(vec2(0.2, 0), 0.7), 200)) == [1, 1]
  expect tops((Affine.square(vec2(0, 0), 0.3), 90)) == [1, 1]
}

test "the leaflets stay over the fern's A and its copy" {
  var network = patterns.fern()
  _ = network.duplicate(0)
  expect with_chosen(network, 0) == [4, 0, 1, 3, 2]
  expect with_chosen(network, 4) == [0, 4, 1, 3, 2]
}

test "choosing a station doesn't restack a pattern's frames" (pattern: Pattern) {
  network = pattern.network()
  for id in network.ids() { expect with_chosen(network, id) == by_size(network) }
}
