// Finds the GPU, and has the world draw each frame.
import browser
import gpu
import math { tau }
import worker
import widgets/toasts
import ./breeze { Breeze }
import ./painting/lens
import ./poster/form
import ./rules/links { most_stations }
import ./rules/network { Network }
import ./settings
import ./studio
import ./traffic/portholes { Porthole }
import ./world { World }

const census_milliseconds = 500.0
const aiming_time = 200ms

// This is WebGPU's flag for a texture that can be drawn on.
const render_attachment = 0x10

pub var has_gpu: Bool? = none

// How many tokens each station had when they were last counted. An empty slot has none, so a token
// that was lost in one would be missing from the total.
pub var census = List.filled(most_stations, 0)
live waiting = studio.network.dead_ends().sum(id => @census[id])

// What each station's disc shows, and the network that it was last aimed at.
var discs = List.filled(most_stations, Porthole {})
var aimed_at: Network? = none

var traffic_canvas: HTMLCanvasElement? = none
var painting_canvas: HTMLCanvasElement? = none

// A close-up needs a long exposure, which any sway would blur.
live is_breezy = (settings.is_on(:breeze) or settings.is_on(:tour)) and not lens.is_close_up

pub fn show_traffic_on(canvas: HTMLCanvasElement) { @traffic_canvas = canvas }

pub fn paint_on(canvas: HTMLCanvasElement) { @painting_canvas = canvas }

// Whether the GPU has the memory for this many textures of 16-bit floats. It has to be asked first,
// since drawing on one that it couldn't make would stop the whole world.
pub fn has_room_for(count: Int, width: Int, height: Int) -> Bool {
  context = @painting_canvas?.get_context("webgpu") else return true
  if not context.supports("getConfiguration") { return true }
  device = context.get_configuration()?.device else return true
  device.push_error_scope(:out_of_memory)
  trials = List.filled_by(count, _ => {
    device.create_texture(size: [width, height], format: :rgba16float, usage: render_attachment)
  })

  for trial in trials { trial.destroy() }
  (await device.pop_error_scope() catch _ { return false }) is none
}

pub action save_picture() {
  skip if running

  canvas = @painting_canvas else return
  if await canvas.blob("image/png") is some(picture) {
    Files.download(File([picture], "hops.png"))
  } else {
    toasts.show("This browser wouldn't save the picture.", kind: :error)
  }
}

// A browser may take its GPU away, as after a long sleep, and then have none for a while.
task find_gpu {
  loop {
    @has_gpu = await gpu.start()
    if @has_gpu == true {
      await gpu.lost()
      @has_gpu = none
    }

    await sleep(2s)
  }
}

task play {
  run while @has_gpu == true
    and @traffic_canvas is some(traffic)
    and @painting_canvas is some(painting)

  // A lost GPU never answers, so a count that outlived its world would hold up all the later ones.
  on_exit(() => publish_census.stop())

  // A new world starts from the network as it is, so any earlier orders are out of date.
  var world = World(studio.hand_over().network), breeze = Breeze()
  var last_frame = await Window.next_frame(), next_census = 0.0
  loop {
    // No token is ever lost, whatever edits were made since the last frame.
    invariant world.has_lost_no_token()

    now = await Window.next_frame()

    // A hidden tab gets no frames, so the gap is limited.
    seconds = F32(min(now - last_frame, 100.0) / 1000)
    last_frame = now
    breeze.advance(seconds, @is_breezy)

    world.catch_up(studio.hand_over())
    swayed = breeze.sway(world.network)
    world.aim(painting, swayed, lens.sight, @waiting)
    world.step(swayed, seconds, settings.is_on(:slow_motion))
    world.show_painting(painting)
    aim_discs(swayed)
    world.show_traffic(traffic, swayed, @discs, F32(now / 1000 % tau))
    if now >= next_census {
      publish_census(world.swarm.census(), studio.network)
      next_census = now + census_milliseconds
    }

    if form.is_open {
      await give_way(world.swarm.tokens.count(token => token.is_strolling))
    }
  }
}

// Fitting the discs can take longer than a frame, so it's done on another core. They then glide to
// the new fit, which also keeps a drag or the breeze from asking for one in every frame.
action aim_discs(network: Network) {
  skip if running

  if @aimed_at == network { return }
  @aimed_at = network
  wanted = await worker.run(() => portholes.fit(network)) else portholes.fit(network)
  (before, started) = (@discs, Clock.monotonic())
  while Clock.monotonic() - started < aiming_time {
    share = F32((Clock.monotonic() - started).ms()) / F32(aiming_time.ms())
    @discs = List.filled_by(most_stations, id => before[id] + (wanted[id] - before[id]) * share)
    await sleep(10ms)
  }

  @discs = wanted
}

// On a slow GPU, frames would pile up and leave a poster almost none of its time. So this waits for
// the `last` of a frame's work, and then for as long again.
fn give_way(last: gpu.Value<u32>) {
  started = Clock.monotonic()
  _ = await last.read()
  await sleep(Clock.monotonic() - started)
}

// The counts are all started before any is awaited, so that they're of the same moment.
action publish_census(counts: List<gpu.Value<u32>>, network: Network) {
  skip if running

  var totals = List.filled(most_stations, 0)
  for id in network.ids() { totals[id] = await counts[id].read() }
  @census = totals
}
