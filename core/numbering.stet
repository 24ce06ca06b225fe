// Numbers the network's parts, with its links first and then its hazards. So a link's part has the
// link's own number, and a list of chances has one for each part.
//
// The claims, and the proved check in breaks.stet, spell this out for themselves, so that a slip
// here can't change them too.

import ./hazard { Hazard, fatal_hazards }
import ./topology { Topology }

// The part that's the hazard at a position in their list.
pub fn hazard_part(topology: Topology, at: Size) -> Size { topology.links.size + at }

pub fn hazard_parts(topology: Topology, hazards: [Hazard]) -> List<Size> {
  List.filled_by(hazards.size, at => hazard_part(topology, at))
}

pub fn part_count(topology: Topology, hazards: [Hazard]) -> Size {
  topology.links.size + hazards.size
}

// The hazard that a part is, or none if it's a link.
pub fn hazard_of(topology: Topology, hazards: [Hazard], part: Size) -> read Hazard? {
  if part < topology.links.size { none } else { hazards[part - topology.links.size] }
}

// The links that go down with a part, some of them perhaps more than once.
pub fn links_under(topology: Topology, hazards: [Hazard], part: Size) -> List<Size> {
  hazard = hazard_of(topology, hazards, part) else return [part]
  hazard.links_down(topology)
}

// Marks the parts that take down a chosen node.
pub fn fatal_parts(topology: Topology, hazards: [Hazard], chosen: [Size]) -> List<Bool> {
  List.filled(topology.links.size, false) + fatal_hazards(hazards, chosen)
}
