// Finds the GPU, and has the world draw each frame.
import browser
import gpu
import math { tau }
import ./studio
import ./viewport { Viewport }
import ./world { World }

pub var has_gpu: Bool? = none
var traffic_canvas: HTMLCanvasElement? = none
var painting_canvas: HTMLCanvasElement? = none

pub fn show_traffic_on(canvas: HTMLCanvasElement) { @traffic_canvas = canvas }

pub fn paint_on(canvas: HTMLCanvasElement) { @painting_canvas = canvas }

// A browser may take its GPU away, as after a long sleep, and then have none for a while.
task find_gpu {
  loop {
    @has_gpu = await gpu.start()
    if @has_gpu == true {
      await gpu.lost()
      @has_gpu = none
    }

    await sleep(2s)
  }
}

task play {
  run while @has_gpu == true
    and @traffic_canvas is some(traffic)
    and @painting_canvas is some(painting)

  var world = World(studio.network)
  var last_frame = await Window.next_frame()
  loop {
    now = await Window.next_frame()

    for order in studio.take_orders() {
      match order {
        :start_over(network) => world.start_over(network)
      }
    }

    // A hidden tab gets no frames, so the gap is limited.
    world.step(studio.network, F32(min(now - last_frame, 100.0) / 1000))
    last_frame = now
    world.paint(painting, studio.network, Viewport { reach: 1.15 })
    world.show_traffic(traffic, studio.network, F32(now / 1000 % tau))
  }
}
