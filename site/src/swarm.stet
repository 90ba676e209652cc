// The hundred thousand tokens and what they carry, which live on the GPU.
import gpu
import shading { Vec2, random, vec2 }
import ./affine { Affine }
import ./ink
import ./rules/draft { Draft, may_hold_tokens }
import ./rules/links { Links, StationId, most_stations }
import ./rules/moves { Progress, Token, token_count, whole_link }
import ./rules/network { Network, Station }

const stroll_seconds = 2.2

// What a token carries: a position on the canvas, and a color.
pub data Mark { at: Vec2, tint: Vec2 }
pub Mark is vector

// A token carries `last_mark` along its link, and the station at the end turns that into `mark`.
pub data Load { last_mark: Mark, mark: Mark }

// Each token has a load. Saying so in a `where` spares the shaders a guard when they look one up.
pub type Swarm { pub readonly tokens: gpu.Buffer<Token>, loads: gpu.Buffer<Load> }
  where loads.items().size == token_count
  claim @tokens.size == 100_000

// Whether every token is at one of the network's stations, or on its way to one.
pub spec fn Swarm.is_in(self, network: Network) -> Bool {
  every token in @tokens.items() { network.has(token.trip.to) }
}

// The tokens start out all over the canvas, and are dealt evenly among the stations.
pub fn Swarm.new(network: Network) -> Swarm {
  claim result.is_in(network)

  tokens = gpu.Buffer.filled_by(token_count, k => Token(u32(k), to_progress(random(3 * k + 2))))
  loads = gpu.Buffer.filled_by(token_count, k => {
    mark = Mark { at: vec2(random(3 * k), random(3 * k + 1)) * 2 - 1, tint: Vec2.zero() }
    Load { last_mark: mark, mark }
  })

  var swarm = Swarm { tokens, loads }
  swarm.deal(network)
  swarm
}

// Carries out a draft's orders.
pub fn Swarm.catch_up(edit self, draft: Draft) {
  proved require @is_in(draft.start)
  claim @is_in(draft.network)
  claim if draft.orders.is_empty() { moves.is_standstill(old @tokens.items(), @tokens.items()) }
  claim if draft.orders[..] is [:evacuate(station, ways_out, _)] {
    moves.is_evacuation(old @tokens.items(), @tokens.items(), station, ways_out)
  }

  for done, order in draft.orders {
    invariant every token in @tokens.items() {
      may_hold_tokens(draft.start, draft.orders[..done], token.trip.to)
    }

    match order {
      :deal(network) => @deal(network)
      :slow_start => {}
      :evacuate(station, ways_out, rest) => @evacuate(station, ways_out, rest)
    }
  }
}

// Deals the same tokens into another network. They keep their marks, so the old picture turns into
// the new one.
fn Swarm.deal(edit self, network: Network) {
  spec stations = network.ids()
  claim @is_in(network)
  claim every k, token in @tokens.items() { token.trip.to == stations[k % stations.size] }

  ids = gpu.Buffer.of(network.ids())
  @tokens.edit_items((edit all) => moves.deal(edit all, ids.items()))
  @loads.each((_, edit load) => { load.last_mark = load.mark })
}

// Sends each token but the strollers along one link, and through the station at its end.
pub fn Swarm.hop(edit self, network: Network) {
  claim moves.is_hop(old @tokens.items(), @tokens.items(), network.links)

  @tokens.edit_items((edit all) => moves.hop(edit all, network.links))
  pass_stations(edit @loads, @tokens, network)
}

pub fn Swarm.stroll(edit self, drawn: Links, seconds: F32) {
  claim moves.is_standstill(old @tokens.items(), @tokens.items())
  claim every token in @tokens.items() {
    if token.is_strolling { drawn.joins(token.trip.from, token.trip.to) }
  }

  step = to_progress(seconds / stroll_seconds)
  @tokens.edit_items((edit all) => moves.stroll(edit all, drawn, step))
}

pub fn Swarm.end_strolls(edit self) {
  claim moves.is_standstill(old @tokens.items(), @tokens.items())
  claim every token in @tokens.items() { not token.is_strolling }

  @tokens.edit_items((edit all) => moves.end_strolls(edit all))
}

// Sends on the tokens of a station that has just been removed.
fn Swarm.evacuate(edit self, station: StationId, ways_out: Links, network: Network) {
  claim moves.is_evacuation(old @tokens.items(), @tokens.items(), station, ways_out)

  @tokens.edit_items((edit all) => moves.evacuate(edit all, station, ways_out))
  pass_stations(edit @loads, @tokens, network)
}

// Starts to count the tokens that are at each station, or on their way to it.
pub fn Swarm.census(self) -> List<gpu.Value<u32>> {
  List.filled_by(most_stations, id => @tokens.count(token => token.trip.to == id))
}

pub fn Swarm.load_of(self, token: Token) -> Load { @loads.items()[token.id] }

// How much of its link a token has covered, from 0 to 1.
pub fn share_covered(token: Token) -> F32 { F32(token.progress) / whole_link }

fn to_progress(share: F32) -> Progress { u32((share * whole_link).to_int_clamped(0, whole_link)) }

fn pass_stations(edit loads: gpu.Buffer<Load>, tokens: gpu.Buffer<Token>, network: Network) {
  effects = effects_of(network)
  loads.each((k, edit load) => {
    token = tokens.items()[k]
    if not token.has_hopped { return }
    load.last_mark = load.mark
    if not token.trip.is_waiting { load.mark = effects[token.trip.to].apply(load.mark) }
  })
}

// What a station does to a mark. `dye` is how much of the mark's tint it replaces with its own.
pub data Effect { shape: Affine, tint: Vec2, dye: F32 }

// A station that barely shrinks also barely dyes. So a part's color tells of the last few hops
// that placed it, and a long spiral changes color slowly. The power is a little over a square root,
// so an old tint fades a little faster than distances shrink.
fn Effect.new(station: Station) -> Effect {
  shape = Affine.from_frame(station.frame)
  Effect { shape, tint: ink.tint_of(station.hue), dye: 1 - shape.area().pow(0.55) }
}

pub fn Effect.apply(self, mark: Mark) -> Mark {
  Mark { at: @shape.apply(mark.at), tint: mark.tint.mix(@tint, @dye) }
}

pub fn effects_of(network: Network) -> [Effect; most_stations] {
  unused = Effect { shape: Affine.square(Vec2.zero(), 0), tint: Vec2.zero(), dye: 0 }
  var effects = [unused; most_stations]
  for id, slot in network.slots {
    if slot is some(station) { effects[id] = Effect(station) }
  }

  effects
}
