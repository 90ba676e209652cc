import ./assembly
import ./patterns

test "a breeze bends the fern, and leaves it exactly as it was" {
  var breeze = Breeze()
  fern = patterns.fern()
  breeze.advance(2, true)
  bent = breeze.sway(fern)
  expect bent.links == fern.links
  expect 0.1 < assembly.bounds(bent).1.x - assembly.bounds(fern).1.x < 0.4

  breeze.advance(1, false)
  expect breeze.sway(fern) == fern
}
