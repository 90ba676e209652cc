// The painting builds up like a photograph. Each frame's stamps are blended into an average, so
// the picture gets finer for as long as nothing changes.
import graphics { Extent, Format, Sampler, Texture }
import shading { Rgba, gray, transparent }
import ../ink
import ../rules/links { Links }
import ../rules/network { Network }
import ../swarm { Swarm }
import ../viewport { Viewport }

// The light meter makes up for a picture that only grows faint, so the stamps of tokens that now
// wait have to go altogether. This many frames do that, and also last until the next census.
const fading_frames = 120

// In each texture, a pixel has the sum of its stamps' colors, and their number as its alpha.
// `fresh` has this frame's `rounds` of stamps. The film has been aimed at the same `subject`, with
// the same `sight` and as many tokens `waiting` at dead ends, for `still_frames`. Those only begin
// to count once `frames_to_fade` have passed.
pub type Film {
  pub readonly average: Texture,
  spare: Texture,
  fresh: Texture,
  rounds: Int = 0,
  subject: Network? = none,
  sight: Viewport = Viewport { reach: 1 },
  waiting: Int = 0,
  still_frames: Int = 0,
  frames_to_fade: Int = 0,
}

pub fn Film.new(width: Extent, height: Extent) -> Film {
  Film {
    average: blank(width, height, :rgba32_float),
    spare: blank(width, height, :rgba32_float),
    fresh: blank(width, height, :rgba16_float),
  }
}

pub fn blank(width: Extent, height: Extent, format: Format) -> Texture {
  sampler = Sampler { smooth: false, repeats: false, mipmaps: false }
  graphics.create_texture_by_drawing(width, height, transparent, (edit _) => {}, format, sampler)
}

pub fn Film.aim(
  edit self,
  width: Extent,
  height: Extent,
  subject: Network,
  sight: Viewport,
  waiting: Int,
) {
  if (@fresh.width, @fresh.height) != (width, height) { self = Film(width, height) }
  if @subject != subject or @sight != sight { @start_afresh() }
  if @subject != subject or @waiting != waiting {
    @frames_to_fade = if waiting > 0 { fading_frames } else { 0 }
  }

  (@subject, @sight, @waiting) = (subject, sight, waiting)
}

// Makes the old picture fade within a few frames.
pub fn Film.start_afresh(edit self) { @still_frames = 0 }

// A stroller was stamped when it set out, and would leave a blot if it were stamped every time.
pub fn Film.stamp(edit self, swarm: Swarm, drawn: Links, glide: F32 = 1) {
  camera = @sight.camera(F32(@fresh.width), F32(@fresh.height))
  @fresh.redraw(if @rounds == 0 { transparent } else { none }, (edit pass) => {
    pass.camera = camera
    pass.draw_points(swarm.tokens, :sum, token => {
      load = swarm.load_of(token)
      mark = load.last_mark + (load.mark - load.last_mark) * glide
      is_idle = token.is_strolling or token.is_stranded(drawn)
      (mark.at, if is_idle { transparent } else { ink.color_of(mark.tint).opaque() })
    })
  })

  @rounds += 1
}

// Blends in the fresh stamps. They count for less, the more frames the picture has been still for.
// They still get over an equal share, so that marks made on the way to a new shape soon fade.
pub fn Film.develop(edit self) {
  if @frames_to_fade > 0 {
    @frames_to_fade -= 1
    @start_afresh()
  }

  share = max(3 / F32(@still_frames + 4), 0.002)
  (average, fresh, rounds) = (@average, @fresh, F32(max(@rounds, 1)))
  @spare.redraw(transparent, (edit pass) => pass.fill_with_alpha(:replace, pixel => {
    (x, y) = (pixel.column(), pixel.row())
    blend(average.load(x, y), fresh.load(x, y), rounds, share)
  }))

  swap(edit @average, edit @spare)
  @rounds = 0
  @still_frames += 1
}

fn blend(average: Rgba, fresh: Rgba, rounds: F32, share: F32) -> Rgba {
  average.mix(finite(fresh) / rounds, share)
}

// If every token stamps the same pixel, a 16-bit float may overflow, and infinity would never fade.
// The largest that it can hold is 65,504.
pub fn finite(stamps: Rgba) -> Rgba {
  stamps.rgb().min(gray(60_000)).with_alpha(min(stamps.a, 60_000))
}
