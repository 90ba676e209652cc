// Finds a poster the memory and the time that it needs, on a GPU that the page is using too.
import browser
import gpu
import ../device

// This is WebGPU's flag for a texture that can be drawn on.
const render_attachment = 0x10

// Whether the GPU has the memory for this many textures of 16-bit floats. It has to be asked first,
// since drawing on one that it couldn't make would stop the whole world.
pub fn has_room_for(count: Int, width: Int, height: Int) -> Bool {
  context = device.painting_canvas?.get_context("webgpu") else return true
  if not context.supports("getConfiguration") { return true }
  owner = context.get_configuration()?.device else return true
  owner.push_error_scope(:out_of_memory)
  trials = List.filled_by(count, _ => {
    owner.create_texture(size: [width, height], format: :rgba16float, usage: render_attachment)
  })

  for trial in trials { trial.destroy() }
  (await owner.pop_error_scope() catch _ { return false }) is none
}

// On a slow GPU, the page's frames would pile up and leave a poster almost none of its time.
// So this waits for the `last` of a frame's work, and then for as long again.
pub fn give_way(last: gpu.Value<u32>) {
  started = Clock.monotonic()
  _ = await last.read()
  await sleep(Clock.monotonic() - started)
}
