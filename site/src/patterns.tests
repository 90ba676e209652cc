import ./rules/reach

test "every pattern fills the canvas, and stays in view" {
  (low, high) = assembly.sampled_extent(Pattern.all[each(0..Pattern.all.size)].network())
  expect (high - low).max_abs_component() > 1.6
  expect max(low.max_abs_component(), high.max_abs_component()) < 1.1
}

test "only the migration has stations that are left for good" {
  for pattern in Pattern.all {
    network = pattern.network()
    expected: List<Int> = if pattern == :migration { [0, 1, 2] } else { [] }
    expect network.ids().filter(id => reach.is_transient(network.links, id)).map(id => Int(id))
      == expected
  }
}
