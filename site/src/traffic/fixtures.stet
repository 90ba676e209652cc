// The parts of the chart that stand still: a rim for each station's disc, and a track for each
// link.
import shading { Quad, Rgb, Rgba, Vec2, abs, exp, rgb, smoothstep, step }
import ../ink
import ../rules/links { StationId }
import ../rules/network { Network }
import ../rules/reach
import ./chart { Arc, Chart }

const dimmed_color = rgb(0.06, 0.068, 0.085)
const ground_color = rgb(0.001, 0.0015, 0.003)
const arrow_length = 4.2

fn station_color(network: Network, id: StationId) -> Rgb {
  station = network.slots[id] else panic("only stations are drawn")
  if reach.is_transient(network.links, id) { return dimmed_color }
  ink.color_of(ink.tint_of(station.hue))
}

// A disc's colored edge, and the dark ground inside it that its miniature is drawn on.
pub type Rim { center: Vec2, radius: F32, color: Rgb }

pub fn rims(chart: Chart, network: Network) -> List<Rim> {
  network.ids().map(id => {
    Rim { center: chart.centers[id], radius: chart.radius, color: station_color(network, id) }
  })
}

pub fn Rim.quad(self) -> Quad { Quad.square(@center, @radius + 12) }

pub fn Rim.color_at(self, at: Vec2, pixel_size: F32) -> Rgba {
  outside = (at - @center).length() - @radius
  rim = coverage(abs(outside) - 0.3, pixel_size)
  halo = exp(-abs(outside) * (if outside > 0 { 0.5 } else { 1.6 })) * 0.09
  ground_color.opaque() * coverage(outside, pixel_size) + (@color * (rim + halo)).with_alpha(0)
}

pub type Track { arc: Arc, color: Rgb }

pub fn tracks(chart: Chart, network: Network) -> List<Track> {
  drawn = network.links.drawn()
  network.ids().flat_map(id => {
    color = station_color(network, id)
    drawn.filter(link => link.from == id).map(link => Track { arc: chart.arc(link), color })
  })
}

// A loop needs its whole circle, but a link between stations is only a sliver of a large one.
// That bulges by an eighth of its bend, which is under 0.08 of its length.
pub fn Track.quad(self) -> Quad {
  if @arc.sweep > 1 { return Quad.square(@arc.center, @arc.radius + arrow_length) }
  Quad.stroke(@arc.point(0), @arc.point(1), @arc.length() * 0.08 + arrow_length)
}

pub fn Track.color_at(self, at: Vec2, pixel_size: F32) -> Rgba {
  place = @arc.locate(at)
  to_go = (1 - place.x) * @arc.length()
  line = coverage(abs(place.y) - 0.14, pixel_size) * step(0, place.x) * step(0, to_go)
  barbs = to_go - arrow_length * 0.75 - abs(place.y) * 0.6
  arrow = coverage(max(abs(place.y) - to_go * 0.42, barbs), pixel_size)
  @color.with_alpha(max(line * 0.4, arrow))
}

// How much of a pixel a shape covers, if the pixel's middle is this far outside it.
fn coverage(outside: F32, pixel_size: F32) -> F32 {
  smoothstep(pixel_size * 0.7, -pixel_size * 0.7, outside)
}
