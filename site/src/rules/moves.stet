// Each way that the tokens move. These loops run on the GPU, and a proof can only follow one that
// has no floats. So what the tokens carry is kept apart from them, in swarm.stet.
import gpu
import ./links { Links, StationId, most_stations }
import ./trip { Trip }

pub const token_count = 100_000
pub type TokenId = u32 where it < token_count

// Tokens hop much too quickly to follow, so a few at a time stroll along their link instead. Only
// the first few hundred take turns at that, so that drawing the strollers is cheap.
pub const possible_strollers = 720

// A distance along a link.
pub type Progress = u32 where it <= whole_link
pub const whole_link = 1 << 20

// `came_by` is the station that it passed before this link's first. `progress` says where on the
// link it's shown, `has_hopped` whether it took part in the latest hop or evacuation, and `dice` is
// the state of its random numbers.
pub type Token {
  pub readonly id: TokenId,
  pub readonly trip: Trip,
  pub readonly came_by: StationId = 0,
  pub readonly progress: Progress,
  pub readonly is_strolling: Bool = false,
  pub readonly has_hopped: Bool = false,
  dice: u32,
}

// A new token waits in the first slot until it's dealt.
pub fn Token.new(id: TokenId, progress: Progress) -> Token {
  Token { id, trip: Trip(0), progress, dice: scramble(id) }
}

// Whether it waits at a station with no link out, and so paints nothing. One that has just been
// dealt to any other station still shows its mark, so that the old picture turns into the new.
pub fn Token.is_stranded(self, drawn: Links) -> Bool {
  claim result
    == (@trip.is_waiting and every next in 0..most_stations { not drawn.joins(@trip.to, next) })

  @trip.is_waiting and drawn.is_dead_end(@trip.to)
}

// Whether a token has set out from where it was, along one of these links. It waits there if, and
// only if, none leads out.
pub spec fn took_link(before: Token, after: Token, drawn: Links) -> Bool {
  (here, trip) = (before.trip.to, after.trip)
  trip.from == here
    and trip.is_waiting == (every next in 0..most_stations { not drawn.joins(here, next) })
    and (if trip.is_waiting { trip.to == here } else { drawn.joins(here, trip.to) })
}

// Whether the tokens that aren't strolling each took a link, and the others stayed.
pub spec fn is_hop(before: [Token], after: [Token], drawn: Links) -> Bool {
  after.size == before.size and every k, token in before {
    if token.is_strolling { after[k].trip == token.trip } else { took_link(token, after[k], drawn) }
  }
}

// Whether the station's tokens each took a link, and the others stayed.
pub spec fn is_evacuation(
  before: [Token],
  after: [Token],
  station: StationId,
  ways_out: Links,
) -> Bool {
  after.size == before.size and every k, token in before {
    if token.trip.to == station {
      took_link(token, after[k], ways_out)
    } else {
      after[k].trip == token.trip
    }
  }
}

pub spec fn is_standstill(before: [Token], after: [Token]) -> Bool {
  after.size == before.size and every k, token in before { after[k].trip == token.trip }
}

// After a hop, the tokens that are stranded are just those that had no way to go, and they're still
// where they were.
pub proof fn only_dead_ends_strand_tokens(before: Token, after: Token, drawn: Links) {
  require took_link(before, after, drawn)
  claim after.is_stranded(drawn) == drawn.is_dead_end(before.trip.to)
  claim if after.is_stranded(drawn) { after.trip.to == before.trip.to }
}

pub fn deal(edit tokens: [Token], ids: [StationId]) {
  require ids.size > 0
  claim every k, token in tokens {
    token.trip.to == ids[k % ids.size] and token.trip.is_waiting and not token.is_strolling
  }

  gpu.each(edit tokens, (k, edit token) => {
    (token.trip, token.is_strolling) = (Trip(ids[k % ids.size]), false)
  })
}

pub fn hop(edit tokens: [Token], drawn: Links) {
  claim is_hop(old tokens, tokens, drawn)

  gpu.each(edit tokens, (_, edit token) => token.hop_if(not token.is_strolling, drawn))
}

pub fn evacuate(edit tokens: [Token], station: StationId, ways_out: Links) {
  claim is_evacuation(old tokens, tokens, station, ways_out)

  gpu.each(edit tokens, (_, edit token) => token.hop_if(token.trip.to == station, ways_out))
}

// A stroll lasts for one link, and ends early if that link is cut.
pub fn stroll(edit tokens: [Token], drawn: Links, step: Progress) {
  claim is_standstill(old tokens, tokens)
  claim every token in tokens {
    if token.is_strolling { drawn.joins(token.trip.from, token.trip.to) }
  }

  gpu.each(edit tokens, (_, edit token) => token.stroll(drawn, step))
}

pub fn end_strolls(edit tokens: [Token]) {
  claim is_standstill(old tokens, tokens)
  claim every token in tokens { not token.is_strolling }

  gpu.each(edit tokens, (_, edit token) => { token.is_strolling = false })
}

fn Token.hop_if(edit self, is_due: Bool, drawn: Links) {
  @has_hopped = is_due
  if not is_due { return }
  @came_by = @trip.from
  @trip.hop(drawn, @roll())
}

fn Token.stroll(edit self, drawn: Links, step: Progress) {
  if @progress + step >= whole_link {
    is_chosen = @roll() % 3 == 0
    @is_strolling = @id < possible_strollers and is_chosen and not @is_strolling
  }

  @progress = (@progress + step) % whole_link
  if not drawn.joins(@trip.from, @trip.to) { @is_strolling = false }
}

// The step is odd, so the dice pass through every u32 before they repeat.
fn Token.roll(edit self) -> u32 {
  @dice = @dice +% 0x9e3779b9
  scramble(@dice)
}

// This is Chris Wellons's hash, lowbias32.
pub fn scramble(take bits: u32) -> u32 {
  bits = (bits ^ (bits >> 16)) *% 0x7feb352d
  bits = (bits ^ (bits >> 15)) *% 0x846ca68b
  bits ^ (bits >> 16)
}
