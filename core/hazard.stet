// A hazard is a node's failure or a risk: one event that can take down several things at once.
//
// A node that isn't chosen matters only by its links, so a hazard that spares the chosen nodes
// comes down to a set of links.

import ./topology { Topology }

pub data Hazard { links: List<Size> = [], nodes: List<Size> = [] }

// The links that go down with a hazard, some of them perhaps more than once.
pub fn Hazard.links_down(self, topology: Topology) -> List<Size> {
  claim every link in 0..topology.links.size { result.has(link) == @takes_down(topology, link) }

  var links = copy @links
  for node in @nodes { links.extend(topology.links_at[node]) }
  links
}

// Marks the hazards that take down a chosen node, and so disconnect the chosen nodes on their own.
pub fn fatal_hazards(hazards: [Hazard], chosen: [Size]) -> List<Bool> {
  claim result.size == hazards.size
    and every at, hazard in hazards { result[at] == hazard.is_fatal(chosen) }

  if hazards.is_empty() { return [] }
  is_chosen = Set.of(chosen)
  hazards.map(hazard => hazard.nodes.any(node => is_chosen.has(node)))
}

// Whether a hazard covers a link, or either of its ends.
pub spec fn Hazard.takes_down(self, topology: Topology, link: Int) -> Bool {
  ends = topology.links.get(link) else return false
  (any covered in @links { covered == link }) or @nodes.has(ends.a) or @nodes.has(ends.b)
}

pub spec fn Hazard.is_fatal(self, chosen: [Size]) -> Bool {
  any node in @nodes { chosen.has(node) }
}
