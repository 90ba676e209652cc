import ../networks { far_triangle, split_triangle }
import ../patterns { Pattern }
import ../swarm { Swarm }

fn spread_out(network: Network, count: Size) -> Crew {
  var crew = Crew(network, count)
  for _ in 0..hops_to_spread_out { crew.hop() }
  crew
}

test "no stamp ever lands outside the lasting painting's box, from the first hop on" {
  network = each(Pattern.migration.network(), Pattern.seahorse.network(), far_triangle())
  box = lasting.bounds(network) else panic("it paints")
  (low, high) = (viewport.on_canvas(box.low) - 1e-4, viewport.on_canvas(box.high) + 1e-4)
  var crew = Crew(network, 500)
  for _ in 0..100 {
    crew.hop()
    expect crew.stampers.items().all(it => it.mark.at.max(low).min(high) == it.mark.at)
    expect crew.stampers.items().all(it => lasting.paints(network, it.station))
  }
}

// The share of the marks in each quarter of the canvas, and then their mean tint.
fn summary(marks: [Mark]) -> List<F32> {
  quarters = List.filled_by(4, k => {
    F32(marks.count(mark => (mark.at.x < 0.1) == (k < 2) and (mark.at.y < 0.1) == (k % 2 == 0)))
  })

  (quarters + [marks.sum(it => it.tint.x), marks.sum(it => it.tint.y)]).map(
    sum => sum / F32(marks.size)
  )
}

test "a poster's tokens paint what the page's come to paint" {
  set_time_limit(5m)
  network = each(Pattern.fern.network(), split_triangle())
  var tokens = Swarm(network)
  for _ in 0..40 { tokens.hop(network) }
  expected = summary(tokens.tokens.items().map(token => tokens.load_of(token).mark))
  found = summary(spread_out(network, 10_000).stampers.items().map(it => it.mark))
  for k in 0..6 { expect (found[k] - expected[k]).abs() < 0.02 }
}
