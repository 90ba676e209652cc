// The page, and the loop that draws each frame.
import browser
import gpu
import shading { Camera2d, vec2 }
import ./patterns
import ./world { World }

var screen: HTMLCanvasElement? = none
var has_gpu: Bool? = none

// A browser may take its GPU away, as after a long sleep, and then have none for a while.
task find_gpu {
  loop {
    @has_gpu = await gpu.start()
    if @has_gpu == true {
      await gpu.lost()
      @has_gpu = none
    }

    await sleep(2s)
  }
}

task play {
  run while @has_gpu == true and @screen is some(canvas)

  network = patterns.fern()
  var world = World(network)
  loop {
    _ = await Window.next_frame()
    size = vec2(F32(canvas.client_width) / F32(max(canvas.client_height, 1)), 1) * 2.2
    world.paint(canvas, network, Camera2d { top_left: size / -2, size })
  }
}

view Page() {
  <main>
    <canvas
      id="painting"
      role="img"
      aria-label="The painting"
      on.mount={@screen = element}
    ></canvas>
    if @has_gpu == false { <p>"This page needs WebGPU."</p> }
  </main>
}
