fn hops_in(edit pace: Pace, seconds: Int, is_slow: Bool) -> Int {
  var hops = 0
  for _ in 0..seconds * 60 { hops += pace.advance(1.0 / 60, is_slow) }
  hops
}

test "a pattern starts with a few glides, and races within three seconds" {
  var pace = Pace()
  expect hops_in(edit pace, 2, false) == 3
  _ = hops_in(edit pace, 1, false)
  expect hops_in(edit pace, 1, false) == 180 and pace.glide() == 1
}

test "slow motion takes hold at once, and lets go again" {
  var pace = Pace()
  _ = hops_in(edit pace, 5, false)
  expect hops_in(edit pace, 10, true) == 4 and not pace.is_racing
  _ = hops_in(edit pace, 3, false)
  expect pace.is_racing
}
