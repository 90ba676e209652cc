// What the page says about a network.
import ./rules/links { StationId }
import ./rules/network { Network }
import ./rules/outlook { Outlook }
import ./rules/reach

const names = ["A", "B", "C", "D", "E", "F", "G", "H"]

pub fn name(id: StationId) -> Text { names[id] }

// Tells of the stations that collect tokens and those that lose them. It's empty if there are none.
pub fn forecast(network: Network) -> Text {
  dead_ends = network.dead_ends()
  dimmed = network.ids().filter(id => reach.is_transient(network.links, id))
  var sentences = List<Text>()
  if not dimmed.is_empty() {
    sentences.push("Traffic will leave {listed(dimmed)} for good.")
  }

  if not dead_ends.is_empty() {
    sentences.push("Tokens wait at {listed(dead_ends)} until you draw a link out.")
  }

  sentences.join(" ")
}

// Says why the painting is empty, or nearly so, if it is.
pub fn why_bare(network: Network) -> Text {
  match Outlook.of(network) {
    :nothing => "Every token ends up waiting, so nothing is painted. Draw a link out."
    :dots => "Tokens have no choice of route, so they paint only dots. Draw another link."
    :picture => ""
  }
}

fn listed(ids: [StationId]) -> Text {
  last = name(ids[ids.size - 1])
  if ids.size == 1 { last } else { "{ids[..ids.size - 1].map(name).join(", ")} and {last}" }
}

expect listed([1]) == "B" and listed([0, 2, 7]) == "A, C and H"
