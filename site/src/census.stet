// How many tokens each station has. The GPU is asked twice a second.
import gpu
import ./rules/links { most_stations }
import ./rules/network { Network }
import ./studio
import ./swarm { Swarm }

const milliseconds_apart = 500.0

// An empty slot has none, so a token that was lost in one would be missing from the total.
pub var counts = List.filled(most_stations, 0)
pub live waiting = studio.network.dead_ends().sum(id => @counts[id])

var next_due = 0.0

// `now` is a frame's time, in milliseconds.
pub fn take_if_due(tokens: Swarm, now: F64) {
  if now < @next_due { return }
  publish(tokens.census(), studio.network)
  @next_due = now + milliseconds_apart
}

// A lost GPU never answers, so a count that outlived its world would hold up all the later ones.
pub fn give_up() {
  publish.stop()
  @next_due = 0
}

// The counts are all started before any is awaited, so that they're of the same moment.
action publish(started: List<gpu.Value<u32>>, network: Network) {
  skip if running

  var totals = List.filled(most_stations, 0)
  for id in network.ids() { totals[id] = await started[id].read() }
  @counts = totals
}
