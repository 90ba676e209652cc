import ./assembly
import ./patterns

test "a breeze bends the fern, and leaves it exactly as it was" {
  var breeze = Breeze()
  fern = patterns.fern()
  breeze.advance(2, true)
  bent = breeze.sway(fern)
  expect bent.links == fern.links
  expect 0.1 < assembly.sampled_extent(bent).1.x - assembly.sampled_extent(fern).1.x < 0.4

  breeze.advance(1, false)
  expect breeze.sway(fern) == fern
}

test "a station and its twin sway just as the station did" {
  var breeze = Breeze(), network = patterns.fern()
  breeze.advance(2, true)
  var expected = breeze.sway(network)
  original = each(0..4)
  expect network.duplicate(original) == 4 and expected.duplicate(original) == 4
  expect breeze.sway(network) == expected
}
