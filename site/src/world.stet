// Everything that lives on the GPU, and what it does in each frame.
import browser
import graphics
import ./painting/film { Film }
import ./painting/print
import ./rules/network { Network }
import ./swarm { Swarm }
import ./traffic/scene
import ./viewport { Viewport }

const hops_per_frame = 3

// `subject` is what the last frame painted, which has been the same for `still_frames`.
pub type World { pub swarm: Swarm, film: Film, subject: Subject? = none, still_frames: Int = 0 }

data Subject { network: Network, lens: Viewport, width: Int, height: Int }

pub fn World.new(network: Network) -> World { World { swarm: Swarm(network), film: Film(1, 1) } }

pub fn World.start_over(edit self, network: Network) {
  @swarm.deal(network)
  @subject = none
}

pub fn World.step(edit self, network: Network, seconds: F32) {
  @swarm.stroll(network.links, seconds)
}

pub fn World.paint(edit self, canvas: HTMLCanvasElement, network: Network, lens: Viewport) {
  graphics.resize_to_display(canvas, most_pixels: 2_000_000)
  @film.fit(canvas.width, canvas.height)
  camera = lens.camera(F32(canvas.width), F32(canvas.height))
  for _ in 0..hops_per_frame {
    @swarm.hop(network)
    @film.stamp(@swarm, camera)
  }

  subject = Subject { network, lens, width: canvas.width, height: canvas.height }
  @still_frames = if @subject == subject { @still_frames + 1 } else { 0 }
  @subject = subject
  @film.develop(@still_frames)
  print.show(graphics.Frame.new(canvas), @film.average)
}

pub fn World.show_traffic(self, canvas: HTMLCanvasElement, network: Network, time: F32) {
  graphics.resize_to_display(canvas, most_pixels: 1_500_000)
  scene.draw(graphics.Frame.new(canvas), network, @swarm, time)
}
