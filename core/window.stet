// Finds the breaking sets during a maintenance window, when some parts are out.
//
// These are the network's breaking sets with those parts crossed off, apart from any that then have
// a part to spare. Listing larger sets to cross them off would cost far more than searching what's
// left of the network.

part proofs/window

import ./breaks { breaks, is_breaking_set, is_down, is_fatal, is_further_set }
import ./hazard { Hazard }
import ./numbering { fatal_parts, hazard_of }
import ./part_cuts
import ./topology { Topology }

// The sets are in order of size and then of their parts, and each set's parts are in order too.
pub fn breaking_sets(
  topology: Topology,
  hazards: [Hazard],
  chosen: [Size],
  max_size: Size,
  out: [Size],
) -> List<List<Size>> {
  require chosen.all(node => node < topology.node_count())

  claim every parts in result {
    parts.size <= max_size and is_further_set(topology, hazards, chosen, out, parts)
  }

  claim every parts in result { not parts.any(part => out.has(part)) }

  fatal = fatal_parts(topology, hazards, chosen)
  if out.any(part => fatal[part]) { return [[]] }

  // A hazard that's out is left with only loops to take down, so no set can need it.
  left = what_is_left(topology, hazards, out)
  found = part_cuts.breaking_sets(left, hazards, chosen, max_size)
  prove every parts in found {
    is_further_set(topology, hazards, chosen, out, parts) and not parts.any(part => out.has(part))
  } by {
    set_carries_over(topology, hazards, chosen, out, left, parts)
    has_nothing_out(topology, hazards, chosen, out, parts)
  }

  found
}

// Each link that's down becomes a loop, so that every part keeps its number.
fn what_is_left(topology: Topology, hazards: [Hazard], out: [Size]) -> Topology {
  claim is_left(topology, hazards, out, result)

  down = links_down(topology, hazards, out)
  var left = Topology(topology.node_count())
  for link, ends in topology.links {
    left.add_link(ends.a, if down.has(link) { ends.a } else { ends.b })
  }

  left
}

fn links_down(topology: Topology, hazards: [Hazard], out: [Size]) -> Set<Size> {
  claim every link in 0..topology.links.size {
    result.has(link) == is_down(topology, hazards, out, link)
  }

  var down = Set<Size>()
  for part in out {
    if hazard_of(topology, hazards, part) is some(hazard) {
      down.extend(hazard.links_down(topology))
    } else {
      down.add(part)
    }
  }

  down
}
