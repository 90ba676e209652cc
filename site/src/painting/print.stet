// Turns the film's counts of stamps into the light on the screen.
import graphics { Frame, Sampler, Texture }
import shading { Rgb, Rgba, Vec2, black, exp, gray, ln, rgb, rgba, sqrt, transparent, vec2, white }

const paper = rgb(0.0025, 0.0035, 0.006)

// The light meter reads a square of patches, and a square of pixels in each of them.
const meter_side = 16

pub fn show(take frame: Frame, stamps: Texture) {
  typical = meter(edit frame, stamps)
  light = frame.render_to_texture(
    frame.width,
    frame.height,
    transparent,
    sampler: Sampler { repeats: false },
    (edit pass) => pass.fill(pixel => {
      light_of(stamps.load(pixel.column(), pixel.row()), typical.load(0, 0).r)
    }),
  )

  frame.render_to_screen(black, (edit pass) => pass.fill(pixel => {
    glow = light.sample(pixel.uv, 2.5) * 0.1 + light.sample(pixel.uv, 5.5) * 0.06
    paper + (light.sample(pixel.uv) + glow).rgb().map(amount => 1 - exp(-amount))
  }))
}

// Counts range over many powers of ten, so brightness follows their logarithm. The busiest pixels
// also turn toward white.
fn light_of(stamps: Rgba, typical: F32) -> Rgb {
  color = stamps.rgb() / max(stamps.a, 1e-9)
  brightness = ln(1 + 1.5 * stamps.a / typical)
  (color + white * (0.012 * brightness * brightness)) * brightness
}

// Returns one pixel, whose red is a typical count for the painted parts. Exposing for that makes a
// thin curve and a solid shape equally bright.
fn meter(edit frame: Frame, stamps: Texture) -> Texture {
  patches = frame.render_to_texture(
    meter_side,
    meter_side,
    transparent,
    format: :rg32_float,
    (edit pass) => { pass.fill(pixel => read_patch(stamps, pixel.uv)) },
  )

  frame.render_to_texture(1, 1, transparent, format: :r32_float, (edit pass) => pass.fill(_ => {
    var sums = transparent
    for k in 0..meter_side * meter_side { sums += patches.load(k % meter_side, k / meter_side) }

    // Empty pixels add to neither sum, so they don't affect the ratio.
    gray(max((sums.r / max(sums.g, 1e-9)).powi(4), 1e-4))
  }))
}

// Adds up the square roots of the counts as red, and their fourth roots as green.
fn read_patch(stamps: Texture, middle: Vec2) -> Rgb {
  size = vec2(F32(stamps.width), F32(stamps.height))
  var sums = black
  for k in 0..meter_side * meter_side {
    within = vec2(F32(k % meter_side), F32(k / meter_side)) / meter_side - 0.5
    at = (middle + within / meter_side) * size
    root = sqrt(stamps.load(at.x.to_int_clamped(0, 16383), at.y.to_int_clamped(0, 16383)).a)
    sums += rgb(root, sqrt(root), 0)
  }

  sums
}
