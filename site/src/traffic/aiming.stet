// Keeps each station's porthole aimed at its part of the painting, as the network changes.
import worker
import ../rules/links { most_stations }
import ../rules/network { Network }
import ./portholes { Porthole }

const glide_time = 200ms

// There's one for each slot.
pub var current_portholes = List.filled(most_stations, Porthole {})
var aimed_at: Network? = none

// Fitting the portholes can take longer than a frame, so it's done on another core. They then glide
// to the new fit, which also keeps a drag or the breeze from asking for one in every frame.
pub action aim_at(network: Network) {
  skip if running

  if @aimed_at == network { return }
  @aimed_at = network
  wanted = await worker.run(() => portholes.fit(network)) else portholes.fit(network)
  (before, started) = (@current_portholes, Clock.monotonic())
  while Clock.monotonic() - started < glide_time {
    share = F32((Clock.monotonic() - started).ms()) / F32(glide_time.ms())
    @current_portholes =
      List.filled_by(most_stations, id => before[id] + (wanted[id] - before[id]) * share)
    await sleep(10ms)
  }

  @current_portholes = wanted
}
