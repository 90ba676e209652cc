// Networks that several files of tests use.
import ./patterns
import ./recipe
import ./rules/links { Link, StationId }
import ./rules/network { Network }

pub fn triangle_without(cuts: [(StationId, StationId)]) -> Network {
  var network = patterns.triangle()
  for (from, to) in cuts { network.set_weight(Link { from, to }, 0) }
  network
}

// No link joins C to the others.
pub fn split_triangle() -> Network { triangle_without([(0, 2), (1, 2), (2, 0), (2, 1)]) }

// Its painting lies 18 to 20 units right and down, where the canvas reaches 1.
pub fn far_triangle() -> Network {
  stations = [
    "20000.18000.9000.0.0.9000.85.1.1.1.0.0.0.0.0",
    "18000.20000.9000.0.0.9000.355.1.1.1.0.0.0.0.0",
    "20000.20000.9000.0.0.9000.225.1.1.1.0.0.0.0.0",
  ]

  recipe.parse("{stations.join("_")}_____") else panic("that's a whole network")
}
