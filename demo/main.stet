// A program that uses the package. It asks how dependably a hospital reaches its data center, and
// where the next upgrade should go.

import odds { Network }

// Each cable's ends, and the share of the time that it works.
const cables: List<(Text, Text, F64)> = [
  ("hospital", "north", 0.99),
  ("hospital", "south", 0.95),
  ("north", "south", 0.9),
  ("north", "exchange", 0.98),
  ("south", "exchange", 0.97),
  ("exchange", "data center", 0.999),
  ("south", "data center", 0.8),
  ("north", "school", 0.9),
]

fn link_name(network: Network, link: Size) -> Text {
  (a, b) = network.ends(link)
  "{a} to {b}"
}

fn percent(chance: F64) -> Text { "{(100.0 * chance).to_fixed(4)}%" }

fn main() {
  var network = Network()
  for (a, b, works) in cables { network.add_link(a, b, works) }
  chosen: List<Text> = ["hospital", "data center"]

  Console.print("The chance that the hospital reaches the data center:")
  for budget in [3, 4, 100] {
    connected = network.reliability(chosen, budget).connected
    Console.print("  budget {budget}: {percent(connected.lower)} to {percent(connected.upper)}")
  }

  Console.print("What perfecting each cable would add:")
  for ranked in network.rank_links(chosen).links {
    Console.print("  {percent(ranked.gain.lower)}  {link_name(network, ranked.link)}")
  }

  Console.print("Three or fewer failures that would cut the hospital off:")
  for links in network.breaking_sets(chosen, max_size: 3) {
    Console.print("  {links.map(link => link_name(network, link)).join(", ")}")
  }
}
