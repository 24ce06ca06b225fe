// Lines up the chosen nodes for a search for breaking sets. The first of them is the root, and each
// set is found just once, at the first of the others that it cuts off from the root.
//
// Any order finds the same sets. A shuffled one spreads the earlier nodes through the network,
// which keeps each node's routes to them short.

import random
import ./topology { Topology }

pub type Lineup {
  pub readonly root: Size,
  // The other chosen nodes, each once.
  pub readonly others: List<Size>,
  // Each node's place in the line, where the root's is 0.
  places: List<u32>,
}

// The place of a node that isn't chosen, which is after all of those that are.
const unplaced = u32.max_value()

// Returns none if no node is chosen.
pub fn Lineup.of(topology: Topology, chosen: [Size]) -> Lineup? {
  root = try chosen.first()
  var shuffled = copy chosen, rng = random.new(0), others = List<Size>()
  var places = List.filled(topology.node_count(), unplaced)
  rng.shuffle(edit shuffled)
  places[root] = 0
  for node in shuffled {
    if places[node] != unplaced { continue }
    others.push(node)
    places[node] = u32(others.size)
  }

  Lineup { root, others, places }
}

// Whether `other` is a chosen node that comes before `node`.
pub fn Lineup.is_before(self, other: Size, node: Size) -> Bool { @places[other] < @places[node] }
