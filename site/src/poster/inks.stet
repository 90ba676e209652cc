// How a poster's stamps look on each paper.
import graphics { Texture }
import shading { Rgb, Rgba, Vec2, exp, gray, log2, transparent, vec2 }
import ../painting/print

// The glow is as wide for the poster as the page's is for a pane of 640 pixels. The far one is the
// mean of nine samples, since a single one would show a mipmap's squares at this size.
pub fn on_dark(light: Texture, pixel: Vec2) -> Rgb {
  size = vec2(F32(light.width), F32(light.height))
  longer = max(size.x, size.y)
  wider = log2(longer / 640)
  var far = transparent
  for k in 0..9 {
    aside = vec2(F32(k % 3 - 1), F32(k / 3 - 1)) * (longer / 32)
    far += light.sample((pixel + aside).over(size), print.far_glow + wider - 0.5) / 9
  }

  at = pixel.over(size)
  print.on_dark_paper(light.sample(at), light.sample(at, max(print.near_glow + wider, 0)), far)
}

// The page's colors are all light, and yellow would be lost on white. So each is darkened to an ink
// that lets through this much of the paper's light.
const ink_luminance = 0.24

// More stamps are more coats of ink, up to a limit, so busy parts grow deeper and never paler.
pub fn on_white(stamps: Rgba, typical: F32) -> Rgba {
  color = print.mean_color(stamps)
  ink = (color * (ink_luminance / max(luminance(color), 1e-6))).max(gray(0.004)).min(gray(1))
  coats = 1.3 * coverage(stamps, typical)
  ink.map(share => share.pow(coats)).opaque()
}

// A faint pixel has its full color and a low alpha. A darker color would show as a fringe on white.
pub fn on_clear(stamps: Rgba, typical: F32) -> Rgba {
  if stamps.a == 0 { return transparent }
  (print.mean_color(stamps) * 0.8).min(gray(1)).with_alpha(coverage(stamps, typical))
}

fn coverage(stamps: Rgba, typical: F32) -> F32 { 1 - exp(-2 * print.strength_of(stamps, typical)) }

fn luminance(color: Rgb) -> F32 { 0.2126 * color.r + 0.7152 * color.g + 0.0722 * color.b }
