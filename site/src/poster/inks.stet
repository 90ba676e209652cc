// How a pixel's stamps look on the papers that don't glow. Each gives a color and its alpha.
import shading { Rgb, Rgba, exp, gray, rgb, transparent }
import ../painting/print

// The page's colors are all light, and yellow would be lost on white. So each is darkened to an ink
// that lets through this much of the paper's light.
const ink_luminance = 0.24

// More stamps are more coats of ink, up to a limit, so busy parts grow deeper and never paler.
pub fn on_white(stamps: Rgba, typical: F32) -> Rgba {
  color = print.mean_color(stamps)
  ink = (color * (ink_luminance / max(luminance(color), 1e-6))).max(gray(0.004)).min(gray(1))
  coats = 1.3 * coverage(stamps, typical)
  ink.map(share => share.pow(coats)).opaque()
}

// A faint pixel has its full color and a low alpha. A darker color would show as a fringe on white.
pub fn on_clear(stamps: Rgba, typical: F32) -> Rgba {
  if stamps.a == 0 { return transparent }
  (print.mean_color(stamps) * 0.8).min(gray(1)).with_alpha(coverage(stamps, typical))
}

fn coverage(stamps: Rgba, typical: F32) -> F32 { 1 - exp(-2 * print.strength_of(stamps, typical)) }

fn luminance(color: Rgb) -> F32 { 0.2126 * color.r + 0.7152 * color.g + 0.0722 * color.b }
