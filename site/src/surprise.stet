// Makes up networks. Wholly random ones mostly paint smears, so these come in three families.
import math { pi }
import random { Rng }
import shading { Vec2, direction, mix, vec2 }
import ./affine { Affine }
import ./assembly { Part, assemble, fitted }
import ./patterns { by_destination, ring, shoot }
import ./rules/links { Weight }
import ./rules/network { Hue, Network }

// The picture's fractal dimension. At 1 it would be a wisp, and at 2 a solid blot. It comes out
// right if the frames' scales, each raised to this power, add up to 1.
const dimension: F32 = 1.62

pub fn invent(seed: Int) -> Network {
  var dice = random.new(seed)
  hue = dice.below(360)
  fitted(match dice.below(10) {
    0..=4 => mandala(edit dice, hue)
    5..=7 => spiral(edit dice, hue)
    else => plant(edit dice, hue)
  })
}

// A ring of stations around one in the middle. Each has the same links as its neighbor, moved along
// by one, which keeps the picture symmetric.
fn mandala(edit dice: Rng, hue: Hue) -> Network {
  count = dice.between(3, 7)
  var steps = dice.sample(List.filled_by(count, step => step), dice.between(2, min(count, 4)))
  if not steps.has(1) { steps.push(1) }

  middle_share = between(edit dice, 0.15, 0.7)
  petal_share = (1 - middle_share) / F32(steps.size)
  petal = Affine.square(vec2(0, -0.6), scale_for(petal_share), twist(edit dice, count))
  middle = Affine.square(Vec2.zero(), scale_for(middle_share), twist(edit dice, count))
  var parts = ring(count, petal, hue, hue_range: dice.between(90, 360))
  parts.push((middle, (hue + 270) % 360))
  assemble(parts, (from, to) => {
    if to == count { return weight_for(middle_share) }
    if from == count or steps.has((to - from).floor_mod(count)) {
      weight_for(petal_share)
    } else {
      0
    }
  })
}

// Half of these angles line up with the ring, which gives lace where the others give whirls.
fn twist(edit dice: Rng, count: Int) -> F32 {
  if dice.chance(0.5) { return between(edit dice, -pi, pi) }
  pi * F32(dice.below(2 * count)) / F32(count)
}

fn spiral(edit dice: Rng, hue: Hue) -> Network {
  rest = between(edit dice, 0.09, 0.25)
  bud = rest * between(edit dice, 0.55, 0.85)
  shares = [1 - rest, bud, rest - bud]
  centers = [Vec2.zero(), vec2(0.8, 0), direction(between(edit dice, -pi, pi)) * 0.65]
  parts: List<Part> = List.filled_by(3, k => {
    shape = Affine.square(centers[k], scale_for(shares[k]), between(edit dice, 0.25, 6))
    (shape, (hue + [0, 130, 260][k]) % 360)
  })

  by_destination(parts, shares.map(weight_for))
}

fn plant(edit dice: Rng, hue: Hue) -> Network {
  leaf_share = between(edit dice, 0.08, 0.19)
  (frond, leaf) = (scale_for(1 - 2 * leaf_share), scale_for(leaf_share) * 1.15)
  spread = between(edit dice, 0.5, 1.3)
  parts: [Part; _] = [
    (branch(frond, between(edit dice, -0.18, 0.18), 0.3), hue),
    (branch(leaf, spread, between(edit dice, 0.1, 0.3)), (hue + 70) % 360),
    (branch(leaf, -spread, 0.3), (hue + 290) % 360),
    (shoot(vec2(0.01, 0), vec2(0, 1.2 * (1 - frond)), Vec2.zero(), 0), (hue + 120) % 360),
  ]

  by_destination(parts, [1 - 2 * leaf_share, leaf_share, leaf_share, 0].map(weight_for))
}

fn branch(scale: F32, angle: F32, height: F32) -> Affine {
  Affine.square(vec2(0, -height), scale, angle)
}

fn scale_for(share: F32) -> F32 { share.pow(1 / dimension) }

fn weight_for(share: F32) -> Weight { (share * 60).round().to_int_clamped(1, 60) }

fn between(edit dice: Rng, low: F32, high: F32) -> F32 { mix(low, high, F32(dice.float())) }
