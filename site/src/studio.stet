// The network that's being worked on, and each way of changing it.
import ./patterns { Pattern }
import ./rules/network { Network }

// What a change asks of the tokens, besides following the new links.
pub type Order = start_over(Network)

pub var network = Pattern.fern.network()
pub var pattern: Pattern? = :fern

var orders: List<Order> = []

pub fn take_orders() -> List<Order> { replace(edit @orders, []) }

pub fn open(chosen: Pattern) {
  (@network, @pattern) = (chosen.network(), chosen)
  @orders = [:start_over(@network)]
}
