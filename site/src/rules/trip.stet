// Where a token is in the network. A Trip only changes by `hop`, and package.stet lets no module
// but moves.stet start a new one. This code runs on the GPU.
import ./links { Links, StationId }

// The token is on the link `from` one station `to` another, unless it `is_waiting` inside `to`.
pub type Trip {
  pub readonly from: StationId,
  pub readonly to: StationId,
  pub readonly is_waiting: Bool,
}

pub fn Trip.new(station: StationId) -> Trip {
  Trip { from: station, to: station, is_waiting: true }
}

// Sets out along the link that a random `roll` picks, or waits if the station has no way out.
pub fn Trip.hop(edit self, drawn: Links, roll: u32) {
  spec here = old @to
  claim @from == here
  claim @is_waiting == (every next in 0..links.most_stations { not drawn.joins(here, next) })
  claim if @is_waiting { @to == here } else { drawn.joins(here, @to) }
  claim if not @is_waiting {
    links.exit_for(drawn.exits[here], roll % drawn.exits[here].sum()) == @to
  }

  exit = drawn.next_station(@to, roll)
  self = Trip { from: @to, to: exit else @to, is_waiting: exit is none }
}
