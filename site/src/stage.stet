// Has the world move and draw the tokens in each frame, for as long as there's a GPU.
import math { tau }
import ./breeze { Breeze }
import ./census
import ./device
import ./painting/lens
import ./poster/form
import ./poster/headroom
import ./settings
import ./studio
import ./traffic/aiming
import ./world { World }

// A close-up needs a long exposure, which any sway would blur.
live is_breezy = (settings.is_on(:breeze) or settings.is_on(:tour)) and not lens.is_close_up

task play {
  run while device.has_gpu == true
    and device.traffic_canvas is some(traffic)
    and device.painting_canvas is some(painting)

  on_exit(() => census.give_up())

  // A new world starts from the network as it is, so any earlier orders are out of date.
  var world = World(studio.hand_over().network), breeze = Breeze()
  var last_frame = await Window.next_frame()
  loop {
    // No token is ever lost, whatever edits were made since the last frame.
    invariant world.has_lost_no_token()

    now = await Window.next_frame()

    // A hidden tab gets no frames, so the gap is limited.
    seconds = F32(min(now - last_frame, 100.0) / 1000)
    last_frame = now
    breeze.advance(seconds, @is_breezy)

    world.catch_up(studio.hand_over())
    swayed = breeze.sway(world.network)
    world.aim(painting, swayed, lens.sight, census.waiting)
    world.step(swayed, seconds, settings.is_on(:slow_motion))
    world.show_painting(painting)
    aiming.aim_at(swayed)

    // The threads' twist repeats within a turn, so the time is wrapped to stay precise in an F32.
    world.show_traffic(traffic, swayed, aiming.current_portholes, F32(now / 1000 % tau))
    census.take_if_due(world.swarm, now)
    if form.is_open {
      await headroom.give_way(world.swarm.tokens.count(token => token.is_strolling))
    }
  }
}
