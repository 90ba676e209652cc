// A breeze turns each frame a little to and fro. That's repeated at every scale, so a fern waves
// and its leaflets flutter. It acts on a copy of the network, and leaves the person's own alone.
import shading { direction, saturate, vec2 }
import ./affine { Affine }
import ./rules/links { StationId }
import ./rules/network { Network, Station }

pub type Breeze { strength: F32 = 0, time: F64 = 0 }

pub fn Breeze.new() -> Breeze { Breeze {} }

// It takes a second to rise or drop.
pub fn Breeze.advance(edit self, seconds: F32, is_blowing: Bool) {
  @strength = saturate(@strength + (if is_blowing { seconds } else { -seconds }))
  @time += seconds
}

pub fn Breeze.sway(self, network: Network) -> Network {
  claim result.links == network.links
  claim every id: StationId { result.has(id) == network.has(id) }

  if @strength == 0 { return network }
  var swayed = network
  for id, slot in network.slots {
    station = slot else continue

    // Twins sway as one, or their part of the painting would be seen double.
    first =
      network.slots.find_where(other => other?.frame == station.frame) else panic("it's there")
    gust = F32((@time * (0.7 + F64(first) * 0.17) + F64(first) * 2).sin()) * @strength
    frame = lean(Affine.from_frame(station.frame), gust).to_frame() else continue
    swayed.put(id, Station { ..station, frame })
  }

  swayed
}

// A frame leans from its foot. A large one leans less, since its turn adds up over many copies.
fn lean(shape: Affine, gust: F32) -> Affine {
  foot = vec2(0, 1)
  angle = gust * min(0.2 * (1 - shape.scale()), 0.04)
  shape.turned(direction(angle)).pinned(foot, shape.apply(foot))
}
