// Turns the model's samples into networks.

import odds { Network }
import ./model { Sample }

pub fn network_of(sample: Sample) -> Network {
  var network = Network()
  for node in 0..sample.node_count { network.add_node("{node}") }
  for wire in sample.wires {
    // The smaller chance is the one that has all its digits.
    if wire.up <= wire.down {
      network.add_link("{wire.a}", "{wire.b}", wire.up)
    } else {
      network.add_link_failing("{wire.a}", "{wire.b}", wire.down)
    }
  }

  for _, site in reverse sample.sites {
    if site.up <= site.down {
      network.set_node("{site.node}", site.up)
    } else {
      network.set_node_failing("{site.node}", site.down)
    }
  }

  // The risks have the same names as the nodes.
  for at, risk in sample.risks {
    network.add_risk("{at}", risk.strikes, risk.links, risk.nodes.map(node => "{node}"))
  }

  network
}

pub fn chosen_in(sample: Sample) -> List<Text> { sample.chosen.map(node => "{node}") }
