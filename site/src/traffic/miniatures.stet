// Draws the miniature in each station's disc: the marks that it has just made, as they're seen
// through its porthole.
import gpu
import graphics { RenderPass }
import shading { Vec2, smoothstep, transparent }
import ../affine { Affine }
import ../ink
import ../pace { Pace }
import ../rules/links { StationId, most_stations }
import ../rules/moves { Token }
import ../rules/network { Network }
import ../rules/reach
import ../swarm { Load, Mark, Swarm, share_covered }
import ./chart { Chart }
import ./portholes { Porthole }

// `zoom` enlarges the station's porthole to fill a disc of radius 1.
data Miniature { center: Vec2, zoom: F32, brightness: F32 }

fn Miniature.new(network: Network, id: StationId, porthole: Porthole) -> Miniature {
  shape = Affine.of_station(network, id)
  Miniature {
    center: porthole.center(shape),
    zoom: 1 / porthole.radius(shape),
    brightness: if reach.is_transient(network.links, id) { 0.0008 } else { 0.008 },
  }
}

pub fn draw(
  edit pass: RenderPass,
  chart: Chart,
  network: Network,
  portholes: [Porthole],
  swarm: Swarm,
  pace: Pace,
  pixel_size: F32,
) {
  miniatures =
    gpu.Buffer.of(List.filled_by(most_stations, id => Miniature(network, id, portholes[id])))
  drawn = network.links
  pass.draw_points(swarm.tokens, :add, token => {
    if token.is_stranded(drawn) { return (Vec2.zero(), transparent) }
    (id, mark) =
      resting_place(token, swarm.load_of(token), pace) else return (Vec2.zero(), transparent)
    miniature = miniatures.items()[id]
    offset = (mark.at - miniature.center) * miniature.zoom
    alpha = miniature.brightness / (pixel_size * pixel_size) * smoothstep(1, 0.95, offset.length())
    (chart.centers[id] + offset * chart.radius, ink.color_of(mark.tint).with_alpha(alpha))
  })
}

// A gliding token is in neither station while it's on the link between them.
fn resting_place(token: Token, load: Load, pace: Pace) -> (StationId, Mark)? {
  progress = pace.along_link(share_covered(token))
  if pace.is_racing or token.trip.is_waiting or progress == 1 { return (token.trip.to, load.mark) }
  if progress == 0 { (token.trip.from, load.last_mark) } else { none }
}
