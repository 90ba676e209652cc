// Colors. A tint is a point on a color wheel of radius 1, so mixing two tints gives a hue between
// them, where mixing two lights would soon give gray.
import math { tau }
import shading { Rgb, Vec2, black, direction, rgb }
import ./rules/network { Hue }

const lightness = 0.76
const chroma = 0.19

pub fn tint_of(hue: Hue) -> Vec2 { direction(F32(hue) / 360 * tau) }

// Converts from Oklab. Only tints at the very middle of the wheel are pale.
pub fn color_of(tint: Vec2) -> Rgb {
  vivid = tint * (chroma * 1.1 / (tint.length() + 0.1))
  long = cube(lightness + 0.39634 * vivid.x + 0.2158 * vivid.y)
  medium = cube(lightness - 0.10556 * vivid.x - 0.06385 * vivid.y)
  short = cube(lightness - 0.08948 * vivid.x - 1.29149 * vivid.y)
  color = rgb(4.07674, -1.26844, -0.0042) * long
    + rgb(-3.30771, 2.60976, -0.70342) * medium
    + rgb(0.23097, -0.34132, 1.70761) * short
  color.max(black)
}

fn cube(x: F32) -> F32 { x * x * x }
