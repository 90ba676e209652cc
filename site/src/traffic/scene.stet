// Draws the network, and all the tokens in it.
import gpu
import graphics { Frame }
import shading { Rgb, black, exp, ln, rgb, smoothstep }
import ../pace { Pace }
import ../rules/network { Network }
import ../swarm { Swarm }
import ./chart { Chart, whole_chart }
import ./fixtures
import ./miniatures
import ./portholes { Porthole }
import ./streams

const backdrop = rgb(0.006, 0.0085, 0.015)

pub fn draw(
  take frame: Frame,
  network: Network,
  portholes: [Porthole],
  swarm: Swarm,
  pace: Pace,
  time: F32,
) {
  chart = Chart(network)
  camera = whole_chart.camera(F32(frame.width), F32(frame.height))
  pixel_size = whole_chart.pixel_size(F32(frame.width), F32(frame.height))

  // The tokens are drawn over a faded copy of the last frame's, which smooths them into threads.
  tokens = frame.render_to_persistent_texture(0, frame.width, frame.height, (edit pass, before) => {
    pass.camera = camera
    pass.fill(pixel => pixel.sample(before, pixel.uv).rgb() * 0.75)
    streams.draw_on_links(edit pass, chart, network.links, swarm, pace, time, pixel_size)
    miniatures.draw(edit pass, chart, network, portholes, swarm, pace, pixel_size)
  })

  frame.render_to_screen(black, (edit pass) => {
    pass.camera = camera
    pass.fill(pixel => backdrop * (1 + smoothstep(130, 0, pixel.position_2d().length()) * 0.6))
    pass.draw_quads(
      gpu.Buffer.of(fixtures.tracks(chart, network)),
      :alpha,
      track => track.quad(),
      (pixel, track) => track.color_at(pixel.position_2d(), pixel_size),
    )
    pass.draw_quads(
      gpu.Buffer.of(fixtures.rims(chart, network)),
      :premultiplied,
      rim => rim.quad(),
      (pixel, rim) => rim.color_at(pixel.position_2d(), pixel_size),
    )
    pass.fill_with_alpha(:add, pixel => soften(pixel.sample(tokens, pixel.uv).rgb()).opaque())
    streams.draw_strollers(edit pass, chart, network.links, swarm, time)
  })
}

// Keeps a crowd's color, where plain adding would burn it out to white.
fn soften(light: Rgb) -> Rgb {
  amount = max(light.r + light.g + light.b, 1e-6)
  (light * (ln(1 + amount) / amount)).map(channel => 1 - exp(-channel))
}
