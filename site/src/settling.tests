import shading { vec2 }
import ./affine { Affine }
import ./assembly { Part, assemble }
import ./networks { split_triangle, triangle_without }
import ./patterns { Pattern }
import ./rules/links { Weight }

fn has_shares(network: Network, expected: [F64]) -> Bool {
  found = shares(network)
  List.filled_by(8, id => (found[id] - (expected.get(id) else 0)).abs()).all(error => error < 1e-9)
}

fn linked(count: Size, weight: fn(Int, Int) -> Weight) -> Network {
  assemble(List.filled(count, (Affine.square(vec2(0, 0), 0.5), 0)), weight)
}

test "traffic settles by the weights, and leaves dimmed stations altogether" {
  expect has_shares(Pattern.fern.network(), [40.0 / 51, 5.0 / 51, 1.0 / 51, 5.0 / 51])
  expect has_shares(Pattern.migration.network(), [0, 0, 0, 0.5, 0.5])
}

test "separate parts keep what they were dealt, and what drains into them" {
  expect has_shares(split_triangle(), [1.0 / 3, 1.0 / 3, 1.0 / 3])

  // A's third of the tokens goes to B and C, as one to three.
  weights: [[Weight; 3]; 3] = [[5, 1, 3], [0, 1, 0], [0, 0, 1]]
  expect has_shares(linked(3, (from, to) => weights[from][to]), [0, 5.0 / 12, 7.0 / 12])
}

test "tokens at dead ends have no share" {
  expect has_shares(triangle_without([(0, 2), (1, 2), (2, 0), (2, 1), (2, 2)]), [0.5, 0.5])
  expect has_shares(triangle_without([(2, 0), (2, 1), (2, 2)]), [])
}

test "tokens that go to and fro in step are shared by their mean" {
  star = linked(3, (from, to) => if (from == 0) != (to == 0) { 1 } else { 0 })
  expect has_shares(star, [0.5, 0.25, 0.25])
}

test "the slowest leak is followed to its end" {
  // A to F are a ladder, which a token climbs at one chance in hundreds for each rung, to get to G.
  ladder = linked(8, (from, to) => {
    if from >= 6 {
      if to == from { 1 } else { 0 }
    } else if to <= from {
      99
    } else if to == from + 1 {
      1
    } else {
      0
    }
  })

  expect has_shares(ladder, [0, 0, 0, 0, 0, 0, 7.0 / 8, 1.0 / 8])
}
