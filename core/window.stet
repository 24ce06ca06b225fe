// Finds the breaking sets during a maintenance window, when some parts are out.
//
// These are the network's breaking sets with those parts crossed off, apart from any that then have
// a part to spare. Listing larger sets to cross them off would cost far more than searching what's
// left of the network.

import ./hazard { Hazard, fatal_hazards }
import ./part_cuts
import ./topology { Topology }

// The sets are in order of size and then of their parts, and each set's parts are in order too.
pub fn breaking_sets(
  topology: Topology,
  hazards: [Hazard],
  chosen: [Size],
  max_size: Size,
  out: [Size],
) -> List<List<Size>> {
  require chosen.all(node => node < topology.node_count())

  link_count = topology.links.size
  fatal = fatal_hazards(hazards, chosen)
  if out.any(part => part >= link_count and fatal[part - link_count]) { return [[]] }

  // A hazard that's out is left with only loops to take down, so no set can need it.
  part_cuts.breaking_sets(what_is_left(topology, hazards, out), hazards, chosen, max_size)
}

// Each link that's down becomes a loop, so that every part keeps its number.
fn what_is_left(topology: Topology, hazards: [Hazard], out: [Size]) -> Topology {
  down = links_down(topology, hazards, out)
  var left = Topology(topology.node_count())
  for link, ends in topology.links {
    left.add_link(ends.a, if down.has(link) { ends.a } else { ends.b })
  }

  left
}

fn links_down(topology: Topology, hazards: [Hazard], out: [Size]) -> Set<Size> {
  var down = Set<Size>()
  for part in out {
    if part < topology.links.size {
      down.add(part)
    } else {
      down.extend(hazards[part - topology.links.size].links_down(topology))
    }
  }

  down
}
