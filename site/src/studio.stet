// The network that's being worked on, and each way of changing it.
import widgets/toasts
import ./assembly
import ./painting/lens
import ./patterns { Pattern }
import ./rules/frame { Frame }
import ./rules/links { Link, Links, StationId, Weight }
import ./rules/network { Network, Station }
import ./words

pub type Selection = nothing | station(StationId) | link(Link)

// What a change asks of the tokens, besides following the new links.
pub type Order = start_over(Network) | evacuate(station: StationId, ways_out: Links, rest: Network)

pub var network = Pattern.fern.network()
pub var selection = Selection.nothing

// It's none once the pattern has been changed.
pub var pattern: Pattern? = :fern

var orders: List<Order> = []

pub fn take_orders() -> List<Order> { replace(edit @orders, []) }

pub fn select(chosen: Selection) { @selection = chosen }

pub fn open(chosen: Pattern) {
  (@network, @pattern, @selection) = (chosen.network(), chosen, :nothing)
  @orders = [:start_over(@network)]
  lens.reset()
}

pub fn set_weight(link: Link, weight: Weight) {
  @network.set_weight(link, weight)
  @pattern = none
  if weight == 0 and @selection == :link(link) { @selection = :nothing }
}

// A link that's already there keeps its weight.
pub fn draw_link(link: Link) {
  if @network.links.weight(link) == 0 { set_weight(link, usual_weight(@network, link.to)) }
  @selection = :link(link)
}

// A new link is like the others into its station, so cutting one and drawing it again usually
// brings back the same picture.
fn usual_weight(current: Network, to: StationId) -> Weight {
  current.links.exits.map(exits => exits[to]).filter(weight => weight > 0).min() else 1
}

pub fn set_station(id: StationId, station: Station) {
  @network.put(id, station)
  @pattern = none
}

pub fn set_frame(id: StationId, frame: Frame) {
  station = @network.slots[id] else return
  set_station(id, Station { ..station, frame })
}

pub fn add_station() {
  id = @network.free_slot() else return
  assembly.add_newcomer(edit @network, id)
  (@pattern, @selection) = (none, :station(id))
}

pub fn remove_station(id: StationId) {
  ways_out = @network.remove(id) else {
    toasts.show(
      "First draw a link from {words.name(id)} to another station, for its tokens to leave by."
    )
    return
  }

  @orders.push(:evacuate(id, ways_out, @network))
  (@pattern, @selection) = (none, :nothing)
}
