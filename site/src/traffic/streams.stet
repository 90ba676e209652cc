// Draws the tokens on their links, so a link is as bright as it's busy.
import gpu
import graphics { RenderPass }
import shading { Rgb, Rgba, Vec2, sin, smoothstep, sqrt, vec2, white }
import ../affine { golden_angle }
import ../ink
import ../pace { Pace }
import ../rules/links { Links, most_stations }
import ../rules/moves { Token, possible_strollers }
import ../swarm { Swarm, share_covered }
import ./chart { Arc, Chart }

// `spread` is how far tokens stray from the arc. It's 0 for a link that isn't drawn.
data Stream { arc: Arc, spread: F32 }

// There's one for each pair of slots, in rows by where they start.
fn streams_of(chart: Chart, drawn: Links) -> gpu.Buffer<Stream> {
  unused = Stream { arc: Arc { center: Vec2.zero(), radius: 0, start: 0, sweep: 0 }, spread: 0 }
  var streams = List.filled(most_stations * most_stations, unused)
  for link in drawn.drawn() {
    share = F32(drawn.weight(link)) / F32(links.ticket_count(drawn.exits[link.from]))
    spread = sqrt(share) * chart.radius * (if link.from == link.to { 0.16 } else { 0.3 })
    streams[link.from * most_stations + link.to] = Stream { arc: chart.arc(link), spread }
  }

  gpu.Buffer.of(streams)
}

fn stream_of(streams: gpu.Buffer<Stream>, token: Token) -> Stream {
  streams.items()[token.trip.from * most_stations + token.trip.to]
}

// Tokens that came the same way share a thread. The threads twist around each other, and gather at
// both ends.
fn Stream.place(self, token: Token, tint: Vec2, progress: F32, time: F32) -> Vec2 {
  (gone, to_go) = (progress * @arc.length(), (1 - progress) * @arc.length())
  twist = F32(token.came_by) * golden_angle + tint.dot(vec2(2, 1.5)) + gone * 0.13 - time * 2
  @arc.point(
    progress,
    aside: sin(twist) * @spread * smoothstep(-6, 10, gone) * smoothstep(0, 16, to_go),
  )
}

pub fn draw_on_links(
  edit pass: RenderPass,
  chart: Chart,
  drawn: Links,
  swarm: Swarm,
  pace: Pace,
  time: F32,
  pixel_size: F32,
) {
  streams = streams_of(chart, drawn)

  // A token lights just one pixel, so it has to be brighter where the pixels are smaller.
  brightness = 0.006 / (pixel_size * pixel_size)
  pass.draw_points(swarm.tokens, :add, token => {
    (stream, tint) = (stream_of(streams, token), swarm.load_of(token).last_mark.tint)
    progress = pace.along_link(share_covered(token))
    is_on_link = stream.spread > 0 and 0 < progress < 1 and not token.trip.is_waiting
    color = ink.color_of(tint).with_alpha(if is_on_link { brightness } else { 0 })
    (stream.place(token, tint, progress, time), color)
  })
}

// Each stroller is a glowing bead, on a square of four corners.
pub fn draw_strollers(edit pass: RenderPass, chart: Chart, drawn: Links, swarm: Swarm, time: F32) {
  (streams, camera) = (streams_of(chart, drawn), pass.camera)
  pass.draw(
    :triangle_strip,
    4,
    possible_strollers,
    :add,
    (corner, k) => {
      token = swarm.tokens.items()[k]
      if not token.is_strolling { return none }
      offset = vec2(F32(corner % 2), F32(corner / 2)) * 2 - 1
      (tint, progress) = (swarm.load_of(token).last_mark.tint, share_covered(token))
      middle = stream_of(streams, token).place(token, tint, progress, time)
      fade = smoothstep(0, 0.05, min(progress, 1 - progress))
      (camera.project(middle + offset * 2.6), Bead { offset, color: ink.color_of(tint), fade })
    },
    (_, bead, _) => bead.light(),
  )
}

// `offset` is a pixel's distance from the bead's middle, as a share of its square's reach.
data Bead { offset: Vec2, color: Rgb, fade: F32 }

fn Bead.light(self) -> Rgba {
  distance = @offset.length()
  core = (@color + white * 0.45) * smoothstep(0.3, 0.16, distance)
  (core + @color * (0.3 * smoothstep(1, 0, distance).powi(3))).with_alpha(@fade)
}
