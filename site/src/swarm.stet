// The hundred thousand tokens, which live on the GPU.
import gpu
import shading { Vec2, fract, random, vec2 }
import ./affine { Affine }
import ./ink
import ./rules/links { Links, StationId, most_stations }
import ./rules/network { Network, Station }
import ./rules/trip { Trip }

pub const token_count = 100_000

// Tokens hop much too quickly to follow, so a few at a time stroll along their link instead. Only
// the first few hundred take turns at that, so that drawing the strollers is cheap.
pub const possible_strollers = 720
const stroll_seconds = 2.2

// What a token carries: a position on the canvas, and a color.
pub data Mark { at: Vec2, tint: Vec2 }
pub Mark is vector

// A token carries `last_mark` along its link, and the station at the end turns that into `mark`.
// `came_by` is the station that it passed before this link's first. `progress` says where on the
// link it's shown, and `dice` is the state of its random numbers.
pub data Token {
  trip: Trip,
  came_by: StationId = 0,
  last_mark: Mark,
  mark: Mark,
  progress: F32,
  is_strolling: Bool = false,
  dice: u32,
}

pub type Swarm { pub readonly tokens: gpu.Buffer<Token> }
  claim @tokens.size == 100_000

// The tokens start out all over the canvas, and are dealt evenly among the stations.
pub fn Swarm.new(network: Network) -> Swarm {
  tokens = gpu.Buffer.filled_by(token_count, k => {
    mark = Mark { at: vec2(random(3 * k), random(3 * k + 1)) * 2 - 1, tint: Vec2.zero() }
    Token {
      trip: Trip(0),
      last_mark: mark,
      mark,
      progress: random(3 * k + 2),
      dice: scramble(u32.wrap(k)),
    }
  })

  var swarm = Swarm { tokens }
  swarm.deal(network)
  swarm
}

// Deals the same tokens into another network. They keep their marks, so the old picture turns into
// the new one.
pub fn Swarm.deal(edit self, network: Network) {
  ids = gpu.Buffer.of(network.ids())
  @tokens.each((k, edit token) => {
    (token.trip, token.is_strolling) = (Trip(ids.items()[k % ids.size]), false)
    token.last_mark = token.mark
  })
}

// Sends each token but the strollers along one link, and through the station at its end.
pub fn Swarm.hop(edit self, network: Network) {
  (drawn, effects) = (network.links, effects_of(network))
  @tokens.each((_, edit token) => {
    if not token.is_strolling { token.hop(drawn, effects) }
  })
}

// A stroll lasts for one link, and ends early if that link is cut.
pub fn Swarm.stroll(edit self, drawn: Links, seconds: F32) {
  @tokens.each((k, edit token) => {
    token.progress += seconds / stroll_seconds
    if token.progress >= 1 {
      token.progress = fract(token.progress)
      is_chosen = token.roll() % 3 == 0
      token.is_strolling = k < possible_strollers and is_chosen and not token.is_strolling
    }

    if not drawn.joins(token.trip.from, token.trip.to) { token.is_strolling = false }
  })
}

pub fn Swarm.end_strolls(edit self) {
  @tokens.each((_, edit token) => { token.is_strolling = false })
}

// Sends on the tokens of a station that has just been removed.
pub fn Swarm.evacuate(edit self, station: StationId, ways_out: Links, network: Network) {
  effects = effects_of(network)
  @tokens.each((_, edit token) => {
    if token.trip.to == station { token.hop(ways_out, effects) }
  })
}

// Starts to count the tokens that are at each station, or on their way to it.
pub fn Swarm.census(self) -> List<gpu.Value<u32>> {
  List.filled_by(most_stations, id => @tokens.count(token => token.trip.to == id))
}

fn Token.hop(edit self, drawn: Links, effects: [Effect; most_stations]) {
  (@came_by, @last_mark) = (@trip.from, @mark)
  @trip.hop(drawn, @roll())
  if not @trip.is_waiting { @mark = effects[@trip.to].apply(@mark) }
}

fn Token.roll(edit self) -> u32 {
  @dice = @dice +% 0x9e3779b9
  scramble(@dice)
}

// This is Chris Wellons's hash, lowbias32.
fn scramble(take bits: u32) -> u32 {
  bits = (bits ^ (bits >> 16)) *% 0x7feb352d
  bits = (bits ^ (bits >> 15)) *% 0x846ca68b
  bits ^ (bits >> 16)
}

// What a station does to a mark. `dye` is how much of the mark's tint it replaces with its own.
data Effect { shape: Affine, tint: Vec2, dye: F32 }

// A station that barely shrinks also barely dyes. So a part's color tells of the last few hops
// that placed it, and a long spiral changes color slowly.
fn Effect.new(station: Station) -> Effect {
  shape = Affine.from_frame(station.frame)
  Effect { shape, tint: ink.tint_of(station.hue), dye: 1 - shape.area().pow(0.55) }
}

fn Effect.apply(self, mark: Mark) -> Mark {
  Mark { at: @shape.apply(mark.at), tint: mark.tint.mix(@tint, @dye) }
}

fn effects_of(network: Network) -> [Effect; most_stations] {
  unused = Effect { shape: Affine.square(Vec2.zero(), 0), tint: Vec2.zero(), dye: 0 }
  var effects = [unused; most_stations]
  for id, slot in network.slots {
    if slot is some(station) { effects[id] = Effect(station) }
  }

  effects
}
