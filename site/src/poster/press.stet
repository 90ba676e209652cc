// Makes a poster's picture, a little at a time.
import browser
import gpu
import graphics { Extent, Sampler, Texture }
import shading { Rgba, black, gray, transparent, vec2 }
import ../ink
import ../painting/film
import ../painting/print { meter_side }
import ./crew { Crew, hops_to_spread_out }
import ./inks
import ./plan { Plan }

// Not every GPU can add to 32-bit floats, and a 16-bit one stops counting at 2048. So the stamps
// are counted in this many layers, which are then averaged.
const layers = 64

// The page gets a turn after about this many stamps, or after a strip of this many pixels.
const work_at_once = 500_000

// Each of the `stampers` stamps every layer `rounds` times.
data Schedule { stampers: Size, rounds: Size }

fn Schedule.new(width: Extent, height: Extent) -> Schedule {
  claim result.stampers * result.rounds * layers >= 20 * width * height

  in_each_layer = (20 * width * height).ceil_div(layers)
  rounds = max(in_each_layer.ceil_div(work_at_once), 4)
  Schedule { stampers: in_each_layer.ceil_div(rounds), rounds }
}

// How many textures of the poster's own size it takes. Dark paper's glow has one with mipmaps.
pub fn textures_for(plan: Plan) -> Int {
  if plan.paper == :dark { 4 } else { 2 }
}

// `report` hears how much is done, from 0 to 1.
pub fn run(plan: Plan, report: fn(F64)) -> OffscreenCanvas {
  stamps = await stamp(plan, done => report(done * 0.95))
  typical = meter(stamps)
  light = if plan.paper == :dark { some(light_from(stamps, typical)) } else { none }
  sheet = OffscreenCanvas(plan.width, plan.height)
  pen = sheet.get_context("2d", will_read_frequently: true) else panic("there's no room for it")
  strip = film.blank(plan.width, min(work_at_once / plan.width, plan.height), :rgba16_float)
  for top in 0..plan.height by strip.height {
    print_strip(strip, top, plan, stamps, typical, light)
    bytes = Uint8ClampedArray(Uint32Array(await strip.read()).buffer)
    pen.put_image_data(ImageData(bytes, plan.width), 0, top)
    report(0.95 + 0.05 * F64(top) / F64(plan.height))
  }

  sheet
}

// In the texture that this returns, a pixel has the sum of its stamps' colors in a mean layer, and
// their number as its alpha.
fn stamp(plan: Plan, report: fn(F64)) -> Texture {
  schedule = Schedule(plan.width, plan.height)
  var tokens = Crew(plan.network, schedule.stampers)
  layer = film.blank(plan.width, plan.height, :rgba16_float)
  mean = film.blank(plan.width, plan.height, :rgba16_float)
  hops = hops_to_spread_out + layers * schedule.rounds
  hops_at_once = work_at_once / schedule.stampers
  for hop in 0..hops {
    tokens.hop()
    if hop >= hops_to_spread_out {
      round = (hop - hops_to_spread_out) % schedule.rounds
      layer.redraw(if round == 0 { transparent } else { none }, (edit pass) => {
        pass.camera = plan.camera
        pass.draw_points(
          tokens.stampers,
          :sum,
          it => (it.mark.at, ink.color_of(it.mark.tint).opaque()),
        )
      })

      if round == schedule.rounds - 1 { add_layer(mean, layer) }
    }

    if (hop + 1) % hops_at_once == 0 {
      await let_page_go_on(mean)
      report(F64(hop) / F64(hops))
    }
  }

  mean
}

fn add_layer(mean: Texture, layer: Texture) {
  mean.redraw(none, (edit pass) => pass.fill_with_alpha(:sum, pixel => {
    film.finite(layer.load(pixel.column(), pixel.row())) / layers
  }))
}

// Waits until the GPU has done all that it's been given, so that the page's frames never queue
// behind much.
fn let_page_go_on(drawn: Texture) {
  _ = await gpu.Buffer.filled_by(1, _ => drawn.load(0, 0).a).count(count => count > 0).read()

  // A hidden tab has no frames to make way for, and its timers are slowed.
  if Window.is_visible() { await sleep(1ms) }
}

// The page's meter only samples its pixels. This reads them all, or it could miss a thin line.
fn meter(stamps: Texture) -> Texture {
  (width, height) = (stamps.width, stamps.height)
  patches = film.blank(meter_side, meter_side, :rg32_float)
  patches.redraw(transparent, (edit pass) => pass.fill(patch => {
    var sums = black
    for y in patch.row() * height / meter_side..(patch.row() + 1) * height / meter_side {
      for x in patch.column() * width / meter_side..(patch.column() + 1) * width / meter_side {
        sums += print.reading(stamps.load(x, y))
      }
    }

    sums
  }))

  typical = film.blank(1, 1, :r32_float)
  typical.redraw(transparent, (edit pass) => pass.fill(_ => gray(print.typical_count(patches))))
  typical
}

fn light_from(stamps: Texture, typical: Texture) -> Texture {
  graphics.create_texture_by_drawing(
    stamps.width,
    stamps.height,
    transparent,
    sampler: Sampler { repeats: false },
    (edit pass) => pass.fill(pixel => {
      print.light_of(stamps.load(pixel.column(), pixel.row()), typical.load(0, 0).r)
    }),
  )
}

fn print_strip(
  strip: Texture,
  top: Int,
  plan: Plan,
  stamps: Texture,
  typical: Texture,
  light: Texture?,
) {
  is_white = plan.paper == :white
  strip.redraw(transparent, (edit pass) => {
    if light is some(lit) {
      pass.fill(pixel => inks.on_dark(lit, vec2(pixel.x, pixel.y + F32(top))))
    } else {
      pass.fill_with_alpha(:replace, pixel => {
        (here, usual) = (stamps.load(pixel.column(), pixel.row() + top), typical.load(0, 0).r)
        if is_white { inks.on_white(here, usual) } else { inks.on_clear(here, usual) }
      })
    }
  })
}
