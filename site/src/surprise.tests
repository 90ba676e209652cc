import ./rules/reach

test "a surprise fills the canvas, and keeps all its stations busy" (seed: u32) {
  set_time_limit(2m)
  network = invent(seed)
  (low, high) = assembly.sampled_extent(network)
  expect (high - low).max_abs_component() > 1.9
  expect max(low.max_abs_component(), high.max_abs_component()) < 1.05
  expect not network.ids().any(id => reach.is_transient(network.links, id))
}
