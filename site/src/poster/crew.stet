// The tokens that stamp a poster. They're its own, so the page's run goes on undisturbed. They
// start in the lasting painting, and shared among the stations as the traffic will be once it has
// settled.
import gpu
import shading { Vec2 }
import ../rules/lasting
import ../rules/links { StationId, most_stations }
import ../rules/moves
import ../rules/network { Network }
import ../swarm { Mark }
import ../viewport
import ../settling

// After this many, at most a thousandth is left of where a token started, and of its first color.
pub const hops_to_spread_out = 170

pub data Stamper { station: StationId, mark: Mark }

// No two hops use the same number from `rolls`.
pub type Crew { pub readonly stampers: gpu.Buffer<Stamper>, network: Network, rolls: u32 = 0 }

pub fn Crew.new(network: Network, count: Size) -> Crew {
  (starts, shares) = (lasting.starts(network), settling.shares(network))
  var firsts = List<Stamper>(), ends = List<F32>(), dealt = 0.0
  for station in network.ids().filter(id => lasting.paints(network, id)) {
    mark = Mark { at: viewport.on_canvas(starts[station]), tint: Vec2.zero() }
    dealt += shares[station]
    firsts.push(Stamper { station, mark })
    ends.push(F32(dealt * F64(count)))
  }

  (choices, limits) = (gpu.Buffer.of(firsts), gpu.Buffer.of(ends))
  stampers = gpu.Buffer.filled_by(count, k => {
    var chosen = 0
    for end in limits.items() {
      if F32(k) + 0.5 > end { chosen += 1 }
    }

    choices.items()[chosen]
  })

  Crew { stampers, network }
}

pub fn Crew.hop(edit self) {
  (drawn, effects, first_roll) = (@network.links, swarm.effects_of(@network), @rolls)
  @stampers.each((k, edit stamper) => {
    roll = moves.scramble(first_roll +% u32.wrap(k))
    station = drawn.next_station(stamper.station, roll) else return
    stamper = Stamper { station, mark: effects[station].apply(stamper.mark) }
  })

  @rolls = @rolls +% u32.wrap(@stampers.size)
}
