// Finds the GPU, and keeps the two canvases that it draws on.
import browser
import gpu

pub var has_gpu: Bool? = none
pub var traffic_canvas: HTMLCanvasElement? = none
pub var painting_canvas: HTMLCanvasElement? = none

pub fn show_traffic_on(canvas: HTMLCanvasElement) { @traffic_canvas = canvas }

pub fn paint_on(canvas: HTMLCanvasElement) { @painting_canvas = canvas }

// A browser may take its GPU away, as after a long sleep, and then have none for a while.
task find_gpu {
  loop {
    @has_gpu = await gpu.start()
    if @has_gpu == true {
      await gpu.lost()
      @has_gpu = none
    }

    await sleep(2s)
  }
}
