// Which frames lie over which. A drag moves the top one, and these lists start at the bottom.
import ../affine { Affine }
import ../rules/links { StationId }
import ../rules/network { Network }

// Small frames go over large ones, so that each can be picked up.
pub fn by_size(network: Network) -> List<StationId> {
  network.ids().sorted_by(id => -Affine.of_station(network, id).area())
}

// The same, but with the chosen frame just over those that look like its copies.
pub fn with_chosen(network: Network, chosen: StationId) -> List<StationId> {
  var ids = by_size(network)
  place = ids.find(chosen) else return ids
  top = ids.find_last_where(id => looks_like_copy(network, id, chosen)) else return ids
  _ = ids.remove(place)
  ids.insert(top, chosen)
  ids
}

// A network doesn't record what was copied. But a copy that's turned, mirrored or recolored keeps
// its center, and one that's moved keeps its color. One that's far smaller has to stay on top.
fn looks_like_copy(network: Network, id: StationId, chosen: StationId) -> Bool {
  (some(one), some(other)) = (network.slots[id], network.slots[chosen]) else return false
  (one.hue == other.hue or one.frame.center == other.frame.center)
    and Affine.from_frame(one.frame).area() >= Affine.from_frame(other.frame).area() / 4
}
