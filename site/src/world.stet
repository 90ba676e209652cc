// Everything that lives on the GPU, and what it does in each frame.
import browser
import graphics
import ./pace { Pace }
import ./painting/film { Film }
import ./painting/print
import ./rules/draft { Draft }
import ./rules/moves
import ./rules/network { Network }
import ./swarm { Swarm }
import ./traffic/portholes { Porthole }
import ./traffic/scene
import ./viewport { Viewport }

pub type World { pub readonly network: Network, pub readonly swarm: Swarm, film: Film, pace: Pace }

// A type's claim can't be about a Buffer's items. So each method that moves tokens claims this, and
// the page's loop keeps it from frame to frame.
pub spec fn World.has_lost_no_token(self) -> Bool { @swarm.is_in(@network) }

// The tokens get a head start, so that the very first frame has a picture.
pub fn World.new(network: Network) -> World {
  claim result.network == network and result.has_lost_no_token()

  var world = World { network, swarm: Swarm(network), film: Film(1, 1), pace: Pace.racing() }
  for _ in 0..40 { world.swarm.hop(network) }
  world
}

// Each draft has to go on from the one before, or some orders have been missed.
pub fn World.catch_up(edit self, draft: Draft) {
  require draft.start == @network
  proved require @has_lost_no_token()
  claim @network == draft.network and @has_lost_no_token()
  claim if draft.orders.is_empty() {
    moves.is_standstill(old @swarm.tokens.items(), @swarm.tokens.items())
  }

  @swarm.catch_up(draft)
  @network = draft.network
  if draft.orders.has(:slow_start) { @pace = Pace() }
}

pub fn World.aim(
  edit self,
  canvas: HTMLCanvasElement,
  network: Network,
  sight: Viewport,
  waiting: Int,
) {
  graphics.resize_to_display(canvas, most_pixels: 2_000_000)
  @film.aim(canvas.width, canvas.height, network, sight, waiting)
}

// Moves the tokens, and stamps them on the film.
pub fn World.step(edit self, swayed: Network, seconds: F32, is_slow: Bool) {
  proved require @has_lost_no_token() and swayed.links == @network.links
  claim @network == old @network and @has_lost_no_token()
  claim before Swarm.hop(_, followed) { followed.links == old @network.links }

  hops = @pace.advance(seconds, is_slow)
  if @pace.is_racing { @race(swayed, hops, seconds) } else { @glide(swayed, hops) }
}

fn World.race(edit self, swayed: Network, hops: Int, seconds: F32) {
  @swarm.stroll(swayed.links, seconds)
  for _ in 0..hops {
    @swarm.hop(swayed)
    @film.stamp(@swarm, swayed.links)
  }
}

fn World.glide(edit self, swayed: Network, hops: Int) {
  @swarm.end_strolls()
  for _ in 0..hops { @swarm.hop(swayed) }
  @film.start_afresh()
  @film.stamp(@swarm, swayed.links, glide: @pace.glide())
}

pub fn World.show_painting(edit self, canvas: HTMLCanvasElement) {
  @film.develop()
  print.show(graphics.Frame.new(canvas), @film.average)
}

pub fn World.show_traffic(
  self,
  canvas: HTMLCanvasElement,
  network: Network,
  portholes: [Porthole],
  time: F32,
) {
  graphics.resize_to_display(canvas, most_pixels: 1_500_000)
  scene.draw(graphics.Frame.new(canvas), network, portholes, @swarm, @pace, time)
}
