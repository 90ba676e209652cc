// Everything that lives on the GPU, and what it does in each frame.
import browser
import graphics
import ./pace { Pace }
import ./painting/film { Film }
import ./painting/print
import ./rules/network { Network }
import ./swarm { Swarm }
import ./traffic/scene
import ./viewport { Viewport }

pub type World { pub swarm: Swarm, film: Film, pace: Pace }

// The tokens get a head start, so that the very first frame has a picture.
pub fn World.new(network: Network) -> World {
  var world = World { swarm: Swarm(network), film: Film(1, 1), pace: Pace.racing() }
  for _ in 0..40 { world.swarm.hop(network) }
  world
}

pub fn World.start_slowly(edit self) { @pace = Pace() }

pub fn World.aim(edit self, canvas: HTMLCanvasElement, network: Network, sight: Viewport) {
  graphics.resize_to_display(canvas, most_pixels: 2_000_000)
  @film.aim(canvas.width, canvas.height, network, sight)
}

// Moves the tokens, and stamps them on the film.
pub fn World.step(edit self, network: Network, seconds: F32, is_slow: Bool) {
  hops = @pace.advance(seconds, is_slow)
  if @pace.is_racing { @race(network, hops, seconds) } else { @glide(network, hops) }
}

fn World.race(edit self, network: Network, hops: Int, seconds: F32) {
  @swarm.stroll(network.links, seconds)
  for _ in 0..hops {
    @swarm.hop(network)
    @film.stamp(@swarm)
  }
}

fn World.glide(edit self, network: Network, hops: Int) {
  @swarm.end_strolls()
  for _ in 0..hops { @swarm.hop(network) }
  @film.start_afresh()
  @film.stamp(@swarm, glide: @pace.glide())
}

pub fn World.show_painting(edit self, canvas: HTMLCanvasElement) {
  @film.develop()
  print.show(graphics.Frame.new(canvas), @film.average)
}

pub fn World.show_traffic(self, canvas: HTMLCanvasElement, network: Network, time: F32) {
  graphics.resize_to_display(canvas, most_pixels: 1_500_000)
  scene.draw(graphics.Frame.new(canvas), network, @swarm, @pace, time)
}
