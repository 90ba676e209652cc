// Turns the film's counts of stamps into the light on the screen.
import graphics { Frame, Sampler, Texture }
import shading { Rgb, Rgba, Vec2, black, exp, gray, ln, rgb, rgba, sqrt, transparent, vec2, white }

const paper = rgb(0.0025, 0.0035, 0.006)

// The mipmaps that the glows come from.
pub const near_glow = 2.5
pub const far_glow = 5.5

// The light meter reads a square of patches, and a square of pixels in each of them.
pub const meter_side = 16

pub fn show(take frame: Frame, stamps: Texture) {
  typical = meter(edit frame, stamps)
  light = frame.render_to_texture(
    frame.width,
    frame.height,
    transparent,
    sampler: Sampler { repeats: false },
    (edit pass) => pass.fill(pixel => {
      light_of(stamps.load(pixel.column(), pixel.row()), typical.load(0, 0).r)
    }),
  )

  frame.render_to_screen(black, (edit pass) => pass.fill(pixel => {
    at = pixel.uv
    on_dark_paper(light.sample(at), light.sample(at, near_glow), light.sample(at, far_glow))
  }))
}

// `near` and `far` are the mean light round the pixel, which makes it glow.
pub fn on_dark_paper(light: Rgba, near: Rgba, far: Rgba) -> Rgb {
  paper + (light + near * 0.1 + far * 0.06).rgb().map(amount => 1 - exp(-amount))
}

pub fn mean_color(stamps: Rgba) -> Rgb { stamps.rgb() / max(stamps.a, 1e-9) }

// Counts range over many powers of ten, so this follows their logarithm.
pub fn strength_of(stamps: Rgba, typical: F32) -> F32 { ln(1 + 1.5 * stamps.a / typical) }

// The busiest pixels turn toward white.
pub fn light_of(stamps: Rgba, typical: F32) -> Rgb {
  brightness = strength_of(stamps, typical)
  (mean_color(stamps) + white * (0.012 * brightness * brightness)) * brightness
}

// Returns one pixel, whose red is a typical count for the painted parts. Exposing for that makes a
// thin curve and a solid shape equally bright.
fn meter(edit frame: Frame, stamps: Texture) -> Texture {
  patches = frame.render_to_texture(
    meter_side,
    meter_side,
    transparent,
    format: :rg32_float,
    (edit pass) => { pass.fill(pixel => read_patch(stamps, pixel.uv)) },
  )

  frame.render_to_texture(1, 1, transparent, format: :r32_float, (edit pass) => {
    pass.fill(_ => gray(typical_count(patches)))
  })
}

pub fn typical_count(patches: Texture) -> F32 {
  var sums = transparent
  for k in 0..meter_side * meter_side { sums += patches.load(k % meter_side, k / meter_side) }

  // Empty pixels add to neither sum, so they don't affect the ratio.
  max((sums.r / max(sums.g, 1e-9)).powi(4), 1e-4)
}

fn read_patch(stamps: Texture, middle: Vec2) -> Rgb {
  size = vec2(F32(stamps.width), F32(stamps.height))
  var sums = black
  for k in 0..meter_side * meter_side {
    within = vec2(F32(k % meter_side), F32(k / meter_side)) / meter_side - 0.5
    at = (middle + within / meter_side) * size
    sums += reading(stamps.load(at.x.to_int_clamped(0, 16383), at.y.to_int_clamped(0, 16383)))
  }

  sums
}

// The square root of a pixel's count as red, and its fourth root as green.
pub fn reading(stamps: Rgba) -> Rgb {
  root = sqrt(stamps.a)
  rgb(root, sqrt(root), 0)
}
