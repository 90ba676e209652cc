// The network that's being worked on, and each way of changing it.
import extra/undo { History }
import widgets/toasts
import ./assembly
import ./painting/lens
import ./patterns { Pattern }
import ./rules/draft { Draft }
import ./rules/frame { Frame }
import ./rules/links { Link, StationId, Weight }
import ./rules/network { Network, Station }
import ./rules/splitting
import ./surprise
import ./words

pub type Selection = nothing | station(StationId) | link(Link)

pub const first_network = Pattern.fern.network()
const first_draft = Draft(first_network, first_network)

var draft = first_draft
pub var selection = Selection.nothing
pub live network = @draft.network
pub live pattern = Pattern.all.first_where(it => it.network() == @network)

pub fn hand_over() -> Draft { @draft.hand_over() }

pub fn select(chosen: Selection) { @selection = chosen }

pub fn open(chosen: Network) {
  checkpoint()
  start_run(chosen, starts_slowly: true)
  lens.reset()
}

// Opens a network with nothing before it to undo.
pub fn begin_with(first: Network) {
  @at_checkpoint = first
  start_run(first)
}

fn start_run(chosen: Network, starts_slowly: Bool = false) {
  (@draft, @selection) = (Draft(@draft.start, chosen, starts_slowly), :nothing)
}

pub fn open_surprise() { open(surprise.invent(Random.below(1 << 32))) }

// ## Links

pub fn set_weight(link: Link, weight: Weight) {
  @draft.set_weight(link, weight)
  if weight == 0 and @selection == :link(link) { @selection = :nothing }
}

// A link that's already there keeps its weight.
pub fn draw_link(link: Link) {
  if @network.links.weight(link) == 0 { set_weight(link, usual_weight(link.to)) }
  @selection = :link(link)
}

// A new link is like the others into its station, so cutting one and drawing it again usually
// brings back the same picture.
fn usual_weight(to: StationId) -> Weight {
  @network.links.exits.map(exits => exits[to]).filter(weight => weight > 0).min() else 1
}

// ## Stations

pub fn set_station(id: StationId, station: Station) { @draft.put(id, station) }

pub fn set_frame(id: StationId, frame: Frame) {
  station = @network.slots[id] else return
  set_station(id, Station { ..station, frame })
}

pub fn add_station() {
  id = @network.free_slot() else return
  assembly.add_newcomer(edit @draft, id)
  @selection = :station(id)
}

pub fn duplicate_station(original: StationId) {
  before = @network.links
  twin = @draft.duplicate(original) else return
  @selection = :station(twin)
  is_rounded = @network.ids().any(from => {
    from != twin
      and not splitting.is_exact(before.exits[from], @network.links.exits[from], original, twin)
  })

  if is_rounded {
    toasts.show("Weights only go up to 99, so some had to be rounded.")
  }
}

pub fn remove_station(id: StationId) {
  if @draft.remove(id) {
    @selection = :nothing
  } else {
    toasts.show(
      "First draw a link from {words.name(id)} to another station, for its tokens to leave by."
    )
  }
}

// ## Undo

var history = History<Network>.new()
var at_checkpoint = first_network

pub live can_step_back = @history.can_undo() or @network != @at_checkpoint
pub live can_step_forward = @history.can_redo() and @network == @at_checkpoint

// app.stet calls this as each gesture begins, so that a whole drag is undone in one step.
pub fn checkpoint() {
  if @network != @at_checkpoint { @history.record(replace(edit @at_checkpoint, @network)) }
}

// Undo will skip the network that the latest change began from.
pub fn forget_checkpoint() { @at_checkpoint = @network }

pub fn step_back() {
  checkpoint()
  if @history.undo(edit @at_checkpoint) { return_to_checkpoint() }
}

pub fn step_forward() {
  checkpoint()
  if @history.redo(edit @at_checkpoint) { return_to_checkpoint() }
}

// A station stays chosen if only weights change, so that its fields show them.
fn return_to_checkpoint() {
  keeps_station = @selection is :station(_) and @at_checkpoint.slots == @network.slots
  @draft.restore(@at_checkpoint)
  if not keeps_station { @selection = :nothing }
}
