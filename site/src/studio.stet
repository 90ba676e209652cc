// The network that's being worked on, and each way of changing it.
import extra/undo { History }
import widgets/toasts
import ./assembly
import ./painting/lens
import ./patterns { Pattern }
import ./rules/frame { Frame }
import ./rules/links { Link, Links, StationId, Weight }
import ./rules/network { Network, Station }
import ./surprise
import ./words

pub type Selection = nothing | station(StationId) | link(Link)

// What a change asks of the tokens, besides following the new links.
pub type Order =
  | deal(Network)
  | slow_start
  | evacuate(station: StationId, ways_out: Links, rest: Network)

pub var network = Pattern.fern.network()
pub var selection = Selection.nothing
pub live pattern = Pattern.all.first_where(it => it.network() == @network)

var orders: List<Order> = []

pub fn take_orders() -> List<Order> { replace(edit @orders, []) }

pub fn select(chosen: Selection) { @selection = chosen }

pub fn open(chosen: Network) {
  checkpoint()
  (@network, @selection) = (chosen, :nothing)
  @orders = [:deal(chosen), :slow_start]
  lens.reset()
}

// Opens a network with nothing before it to undo.
pub fn begin_with(first: Network) {
  (@network, @at_checkpoint) = (first, first)
  @orders = [:deal(first)]
}

pub fn open_surprise() { open(surprise.invent(Random.below(1 << 32))) }

// ## Links

pub fn set_weight(link: Link, weight: Weight) {
  @network.set_weight(link, weight)
  if weight == 0 and @selection == :link(link) { @selection = :nothing }
}

// A link that's already there keeps its weight.
pub fn draw_link(link: Link) {
  if @network.links.weight(link) == 0 { set_weight(link, usual_weight(link.to)) }
  @selection = :link(link)
}

// A new link is like the others into its station, so cutting one and drawing it again usually
// brings back the same picture.
fn usual_weight(to: StationId) -> Weight {
  @network.links.exits.map(exits => exits[to]).filter(weight => weight > 0).min() else 1
}

// ## Stations

pub fn set_station(id: StationId, station: Station) { @network.put(id, station) }

pub fn set_frame(id: StationId, frame: Frame) {
  station = @network.slots[id] else return
  set_station(id, Station { ..station, frame })
}

pub fn add_station() {
  id = @network.free_slot() else return
  assembly.add_newcomer(edit @network, id)
  @selection = :station(id)
}

pub fn remove_station(id: StationId) {
  if @network.remove(id) is some(ways_out) {
    @orders.push(:evacuate(id, ways_out, @network))
    @selection = :nothing
  } else {
    toasts.show(
      "First draw a link from {words.name(id)} to another station, for its tokens to leave by."
    )
  }
}

// ## Undo

var history = History<Network>.new()
var at_checkpoint = Pattern.fern.network()

pub live can_step_back = @history.can_undo() or @network != @at_checkpoint
pub live can_step_forward = @history.can_redo() and @network == @at_checkpoint

// The page calls this as each gesture begins, so that a whole drag is undone in one step.
pub fn checkpoint() {
  if @network != @at_checkpoint { @history.record(replace(edit @at_checkpoint, @network)) }
}

pub fn step_back() {
  checkpoint()
  if @history.undo(edit @at_checkpoint) { return_to_checkpoint() }
}

pub fn step_forward() {
  checkpoint()
  if @history.redo(edit @at_checkpoint) { return_to_checkpoint() }
}

// The tokens are dealt again, since they may be at a station that the other network doesn't have.
fn return_to_checkpoint() {
  (@network, @selection) = (@at_checkpoint, :nothing)
  @orders = [:deal(@network)]
}
