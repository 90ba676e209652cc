// Each station's disc is a window on the marks that it has just made.
import gpu
import graphics { RenderPass }
import shading { Vec2, smoothstep }
import ../affine { Affine }
import ../ink
import ../rules/links { StationId, most_stations }
import ../rules/network { Network }
import ../rules/reach
import ../swarm { Swarm }
import ./chart { Chart }

// `zoom` enlarges the station's frame to fill a disc of radius 1.
data Miniature { center: Vec2, zoom: F32, brightness: F32 }

fn Miniature.new(network: Network, id: StationId) -> Miniature {
  shape = Affine.of_station(network, id)
  Miniature {
    center: shape.center,
    zoom: 0.74 / max(shape.scale(), 0.01),
    brightness: if reach.is_transient(network.links, id) { 0.0008 } else { 0.008 },
  }
}

pub fn draw(edit pass: RenderPass, chart: Chart, network: Network, swarm: Swarm, pixel_size: F32) {
  miniatures = gpu.Buffer.of(List.filled_by(most_stations, id => Miniature(network, id)))
  pass.draw_points(swarm.tokens, :add, token => {
    miniature = miniatures.items()[token.trip.to]
    offset = (token.mark.at - miniature.center) * miniature.zoom
    alpha = miniature.brightness / (pixel_size * pixel_size) * smoothstep(1, 0.95, offset.length())
    color = ink.color_of(token.mark.tint).with_alpha(alpha)
    (chart.centers[token.trip.to] + offset * chart.radius, color)
  })
}
