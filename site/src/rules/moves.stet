// Each way that the tokens move. These loops run on the GPU, and a proof can only follow one that
// has no floats. So what the tokens carry is kept apart from them, in swarm.stet.
import gpu
import ./links { Links, StationId }
import ./trip { Trip }

pub const token_count = 100_000
pub type TokenId = u32 where it < token_count

// Tokens hop much too quickly to follow, so a few at a time stroll along their link instead. Only
// the first few hundred take turns at that, so that drawing the strollers is cheap.
pub const possible_strollers = 720

// A distance along a link.
pub type Progress = u32 where it <= whole_link
pub const whole_link = 1 << 20

// `came_by` is the station that it passed before this link's first. `progress` says where on the
// link it's shown, `has_hopped` whether it took part in the latest hop or evacuation, and `dice` is
// the state of its random numbers.
pub type Token {
  pub readonly id: TokenId,
  pub readonly trip: Trip,
  pub readonly came_by: StationId = 0,
  pub readonly progress: Progress,
  pub readonly is_strolling: Bool = false,
  pub readonly has_hopped: Bool = false,
  dice: u32,
}

// A new token waits in the first slot until it's dealt.
pub fn Token.new(id: TokenId, progress: Progress) -> Token {
  Token { id, trip: Trip(0), progress, dice: scramble(id) }
}

pub fn deal(edit tokens: [Token], ids: [StationId]) {
  require ids.size > 0

  gpu.each(edit tokens, (k, edit token) => {
    (token.trip, token.is_strolling) = (Trip(ids[k % ids.size]), false)
  })
}

pub fn hop(edit tokens: [Token], drawn: Links) {
  gpu.each(edit tokens, (_, edit token) => token.hop_if(not token.is_strolling, drawn))
}

pub fn evacuate(edit tokens: [Token], station: StationId, ways_out: Links) {
  gpu.each(edit tokens, (_, edit token) => token.hop_if(token.trip.to == station, ways_out))
}

// A stroll lasts for one link, and ends early if that link is cut.
pub fn stroll(edit tokens: [Token], drawn: Links, step: Progress) {
  gpu.each(edit tokens, (_, edit token) => token.stroll(drawn, step))
}

pub fn end_strolls(edit tokens: [Token]) {
  gpu.each(edit tokens, (_, edit token) => { token.is_strolling = false })
}

fn Token.hop_if(edit self, is_due: Bool, drawn: Links) {
  @has_hopped = is_due
  if not is_due { return }
  @came_by = @trip.from
  @trip.hop(drawn, @roll())
}

fn Token.stroll(edit self, drawn: Links, step: Progress) {
  if @progress + step >= whole_link {
    is_chosen = @roll() % 3 == 0
    @is_strolling = @id < possible_strollers and is_chosen and not @is_strolling
  }

  @progress = (@progress + step) % whole_link
  if not drawn.joins(@trip.from, @trip.to) { @is_strolling = false }
}

fn Token.roll(edit self) -> u32 {
  @dice = @dice +% 0x9e3779b9
  scramble(@dice)
}

// This is Chris Wellons's hash, lowbias32.
fn scramble(take bits: u32) -> u32 {
  bits = (bits ^ (bits >> 16)) *% 0x7feb352d
  bits = (bits ^ (bits >> 15)) *% 0x846ca68b
  bits ^ (bits >> 16)
}
