// Where the stations and links are drawn. The stations stand in a ring, and the whole chart reaches
// 100 units each way from its middle.
import math { pi, tau }
import shading { Vec2, clamp, direction, modulo, vec2 }
import ../rules/links { Link, StationId, most_stations }
import ../rules/network { Network }
import ../viewport { Viewport }

// What the traffic's canvas and its <svg> both show: the chart, and a small margin.
pub const whole_chart = Viewport { reach: 104 }

// How far a link turns from one station's middle to the next's, in radians. Links keep to the
// left, so the two between a pair of stations never overlap.
const bend: F32 = 0.62

// A pointer this near to a link is on it.
const link_reach = 5

// `middle` is the ring's, and `radius` is each station's.
pub data Chart { middle: Vec2, centers: [Vec2; most_stations], radius: F32 }

pub fn Chart.new(network: Network) -> Chart {
  ids = network.ids()
  count = F32(ids.size)
  radius = min(28 - 1.6 * count, 22)

  // An odd ring has a station at the top, and an even one has a flat top.
  first_angle = -pi / 2 - (if ids.size % 2 == 0 { pi / count } else { 0 })

  // A square of stations can reach into the corners, and a triangle looks centered if it's lowered.
  middle = vec2(0, if ids.size == 3 { 18 } else { 0 })
  ring_radius = (if ids.size == 4 { 120 } else { 100 }) - 2 * radius
  var centers = [Vec2.zero(); most_stations]
  for place, id in ids {
    centers[id] = middle + direction(first_angle + tau * F32(place) / count) * ring_radius
  }

  Chart { middle, centers, radius }
}

// A station's link to itself goes around this point, which is where its name is written.
pub fn Chart.loop_center(self, id: StationId) -> Vec2 {
  @centers[id] + (@centers[id] - @middle).normalize_or_zero() * (@radius * 1.3)
}

// The path of a link, from one station's rim to the other's.
pub fn Chart.arc(self, link: Link) -> Arc {
  if link.from == link.to { return @loop_arc(link.from) }
  (from, to) = (@centers[link.from], @centers[link.to])
  center = from.mix(to, 0.5) + (to - from).perpendicular() / (2 * (bend / 2).tan())
  radius = (from - center).length()
  hidden = 2 * (@radius / (2 * radius)).asin()
  Arc { center, radius, start: angle_of(from - center) + hidden, sweep: bend - 2 * hidden }
}

fn Chart.loop_arc(self, id: StationId) -> Arc {
  // This is the angle at which circles of these sizes cross.
  hidden: F32 = 0.82
  start = angle_of(@centers[id] - @middle) + pi + hidden
  Arc { center: @loop_center(id), radius: @radius * 0.56, start, sweep: tau - 2 * hidden }
}

// A station's name counts as part of it.
pub fn Chart.station_at(self, network: Network, at: Vec2) -> StationId? {
  network.ids().first_where(id => {
    (at - @centers[id]).length() <= @radius or (at - @loop_center(id)).length() <= @radius * 0.33
  })
}

pub fn Chart.link_at(self, network: Network, at: Vec2) -> Link? {
  nearest = try network.links.drawn().min_by(link => @arc(link).distance(at))
  if @arc(nearest).distance(at) <= link_reach { nearest } else { none }
}

pub fn Chart.links_across(self, network: Network, from: Vec2, to: Vec2) -> List<Link> {
  network.links.drawn().filter(link => @arc(link).is_crossed(from, to))
}

// Where a link's weight is written. Links cross near their middles, so it's nearer the start.
pub fn Chart.label_place(self, link: Link) -> Vec2 {
  if link.from == link.to { @arc(link).point(0.3, aside: 6) } else { @arc(link).point(0.3) }
}

// Part of a circle, which runs clockwise from the angle `start`.
pub data Arc { center: Vec2, radius: F32, start: F32, sweep: F32 }

// `progress` runs from 0 to 1, and `aside` is a distance to the left of the arc.
pub fn Arc.point(self, progress: F32, aside: F32 = 0) -> Vec2 {
  @center + direction(@start + @sweep * progress) * (@radius + aside)
}

pub fn Arc.length(self) -> F32 { @radius * @sweep }

// The inverse of `point`. It gives a place's progress as x, and its distance aside as y.
pub fn Arc.locate(self, at: Vec2) -> Vec2 {
  past_middle = modulo(angle_of(at - @center) - @start - @sweep / 2 + pi, tau) - pi
  vec2(0.5 + past_middle / @sweep, (at - @center).length() - @radius)
}

pub fn Arc.distance(self, at: Vec2) -> F32 { (at - @point(clamp(@locate(at).x, 0, 1))).length() }

// Whether a step of the pointer crosses the arc. Its line meets the arc's circle twice or not at
// all, at equal distances from where it's nearest the center.
fn Arc.is_crossed(self, from: Vec2, to: Vec2) -> Bool {
  step = to - from
  if step == Vec2.zero() { return false }
  nearest = (@center - from).dot(step) / step.length_squared()
  room = @radius * @radius - (from.mix(to, nearest) - @center).length_squared()
  if room < 0 { return false }
  aside = (room / step.length_squared()).sqrt()
  [nearest - aside, nearest + aside].any(share => {
    0 <= share <= 1 and 0 <= @locate(from.mix(to, share)).x <= 1
  })
}

fn angle_of(toward: Vec2) -> F32 { toward.y.atan2(toward.x) }
