import random
import shading { Vec2, vec2 }
import ../affine { Affine }
import ../assembly { Part, assemble }
import ../networks { far_triangle, triangle_without }
import ../patterns { Pattern }
import ./links { Link }
import ./outlook { Outlook }

// The left, top, right and bottom of the box, in the canvas's units.
fn edges_of(network: Network) -> List<F64> {
  box = bounds(network) else panic("something should be painted")
  [box.low.x, box.low.y, box.high.x, box.high.y].map(steps => F64(steps) / steps_per_unit)
}

fn is_near(edges: [F64], expected: [F64], within: F64) -> Bool {
  List.filled_by(4, k => (edges[k] - expected[k]).abs()).all(error => error <= within)
}

test "the box round a triangle is its own, wherever it lies" {
  expect is_near(edges_of(patterns.triangle()), [-1, -0.866, 1, 0.866], within: 0.002)
  expect is_near(edges_of(far_triangle()), [18, 18, 20, 20], within: 0.01)
}

test "stations that will be left, and dead ends, have no part in the box" {
  // Only the line between A's corner and B's is left.
  apart = triangle_without([(0, 2), (1, 2), (2, 0), (2, 1), (2, 2)])
  left_for_good = triangle_without([(0, 2), (1, 2)])
  for network in [apart, left_for_good] {
    expect is_near(edges_of(network), [0, -0.866, 1, 0.866], within: 0.002)
  }

  expect bounds(triangle_without([(2, 0), (2, 1), (2, 2)])) is none
}

test "the box has a part that tokens all but never reach" {
  // The far end takes hundreds of hops in a row through B, at one chance in a hundred each.
  parts: [Part; _] = [(Affine.square(vec2(0, 0), 0.1), 0), (Affine.square(vec2(2, -2), 0.96), 90)]
  expect is_near(edges_of(patterns.by_destination(parts, [99, 1])), [0, -50, 50, 0], within: 0.4)
}

test "a lone dot has a tiny box, however slowly tokens spiral in to it" {
  dot = Affine.square(Vec2.zero(), 0.9599, angle: each(0, 0.05, 1, 3))
    .pinned(vec2(0.5, 0.25), vec2(0.5, 0.25))
  edges = edges_of(assemble([(dot, 0)], (_, _) => 1))
  expect edges[2] - edges[0] < 0.001 and edges[3] - edges[1] < 0.001
  expect is_near(edges, [0.5, 0.25, 0.5, 0.25], within: 0.003)
}

// ## Against a slow model

// How far the painting reaches in a direction, after the last of these stations. It tries every
// route of `hops` that could lead there, and leaves out what the hops before those would add.
fn model_reach(network: Network, to: StationId, toward: Vec2, hops: Int) -> F32 {
  if hops == 0 { return 0 }
  shape = Affine.of_station(network, to)
  before = vec2(shape.across.dot(toward), shape.down.dot(toward))
  reaches = network.ids()
    .filter(from => paints(network, from) and network.links.joins(from, to))
    .map(from => model_reach(network, from, before, hops - 1))

  shape.center.dot(toward) + (reaches.max() else panic("a station that paints has a link in"))
}

// Frames of any shape and place, whose sides are no longer than `size`, with some of their links.
fn any_network(seed: u32, count: Size, size: F32) -> Network {
  var dice = random.new(seed)
  parts: List<Part> = List.filled_by(count, _ => {
    sides = List.filled_by(3, _ => vec2(F32(dice.float()), F32(dice.float())) * 2 - 1)
    (Affine { center: sides[0] * 2, across: sides[1] * size / 2, down: sides[2] * size / 2 }, 0)
  })

  var network = assemble(parts, (_, _) => 0)
  for from in 0..count {
    for to in 0..count { network.set_weight(Link { from, to }, dice.below(2)) }
  }

  network
}

test "the box is as large as trying every route finds, and hardly larger" (seed: u32) {
  network = any_network(seed, count: 3, size: 0.4)
  expect (bounds(network) is none) == (Outlook.of(network) == :nothing)
  painters = network.ids().filter(id => paints(network, id))
  if painters.is_empty() { return }

  edges = edges_of(network)
  for k, toward in [vec2(-1, 0), vec2(0, -1), vec2(1, 0), vec2(0, 1)] {
    reached = painters.map(id => model_reach(network, id, toward, 8)).max() else panic("one paints")
    beyond = edges[k] * F64(toward.x + toward.y) - F64(reached)
    expect -0.002 < beyond < 0.004
  }
}

// Every edge of this box is reached by one frame's loop alone, so its size is known.
test "the box is still tight when eight stations barely shrink" {
  set_time_limit(2m)
  parts = patterns.ring(8, Affine.square(vec2(0, -2), 0.96), 0)
  expect is_near(edges_of(assemble(parts, (_, _) => 1)), [-50, -50, 50, 50], within: 1)
}

// Hulls with no area, and frames that flip or turn by quarters, are where a search could go round
// for ever.
test "frames that are flat, or at their limits, still get a box" (seed: u32) {
  set_time_limit(5m)
  var dice = random.new(seed)
  lengths: [F32; _] = [0, 0, 0, 0.0001, 0.5, -0.5, 0.96, -0.96]
  var parts = List<Part>()
  while parts.size < 3 {
    sides = List.filled_by(3, _ => vec2(lengths[dice.below(8)], lengths[dice.below(8)]))
    shape = Affine { center: sides[0] * 2, across: sides[1], down: sides[2] }
    if shape.to_frame() is not none { parts.push((shape, 0)) }
  }

  network = assemble(parts, (from, to) => if (seed >> (3 * from + to)) & 1 == 0 { 1 } else { 0 })
  expect (bounds(network) is none) == (Outlook.of(network) == :nothing)
  if bounds(network) is not none { expect edges_of(network).all(edge => edge.abs() < 72) }
}

// The proofs in twins.stet are about routes, and this is about what Show all and a poster are
// given.
test "a twin leaves the box as it was" (seed: u32, original: u8) {
  var network = any_network(seed, count: 3, size: 0.4)
  before: List<F64>? = if bounds(network) is none { none } else { edges_of(network) }
  expect network.duplicate(Int(original) % 3) == 3
  if before is some(edges) {
    expect is_near(edges_of(network), edges, within: 0.004)
  } else {
    expect bounds(network) is none
  }
}
