// Everything that lives on the GPU, and what it does in each frame.
import browser
import graphics
import shading { Camera2d }
import ./film { Film }
import ./print
import ./rules/network { Network }
import ./swarm { Swarm }

const hops_per_frame = 3

pub type World { swarm: Swarm, film: Film, still_frames: Int = 0 }

pub fn World.new(network: Network) -> World { World { swarm: Swarm(network), film: Film(1, 1) } }

pub fn World.paint(edit self, canvas: HTMLCanvasElement, network: Network, camera: Camera2d) {
  graphics.resize_to_display(canvas, most_pixels: 2_000_000)
  @film.fit(canvas.width, canvas.height)
  for _ in 0..hops_per_frame {
    @swarm.hop(network)
    @film.stamp(@swarm, camera)
  }

  @film.develop(@still_frames)
  @still_frames += 1
  print.show(graphics.Frame.new(canvas), @film.average)
}
