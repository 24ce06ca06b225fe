// Turns the model's samples into the core's own types.

import ../tests/model { Sample }
import ./hazard { Hazard }
import ./topology { Topology }

pub fn topology_in(sample: Sample) -> Topology {
  var topology = Topology(sample.node_count)
  for wire in sample.wires { topology.add_link(wire.a, wire.b) }
  topology
}

pub fn hazards_in(sample: Sample) -> List<Hazard> {
  sample.sites.map(site => Hazard { nodes: [site.node] })
    + sample.risks.map(risk => Hazard { links: risk.links, nodes: risk.nodes })
}
