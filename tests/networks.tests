// Builds the networks that several tests use.

import odds { Network }
import ./model { Sample }

pub fn network_of(sample: Sample) -> Network {
  var network = Network()
  for node in 0..sample.node_count { network.add_node("{node}") }
  for wire in sample.wires {
    // The smaller chance is the one that has all its digits.
    if wire.up <= wire.down {
      network.add_link("{wire.a}", "{wire.b}", wire.up)
    } else {
      network.add_link_failing("{wire.a}", "{wire.b}", wire.down)
    }
  }

  for _, site in reverse sample.sites {
    if site.up <= site.down {
      network.set_node("{site.node}", site.up)
    } else {
      network.set_node_failing("{site.node}", site.down)
    }
  }

  // The risks have the same names as the nodes.
  for at, risk in sample.risks {
    network.add_risk("{at}", risk.strikes, risk.links, risk.nodes.map(node => "{node}"))
  }

  network
}

pub fn chosen_in(sample: Sample) -> List<Text> { sample.chosen.map(node => "{node}") }

// Two routes from s to t, with a link across them that comes last.
pub fn bridge(failure: F64) -> Network {
  var network = Network()
  for (a, b) in [("s", "a"), ("s", "b"), ("a", "t"), ("b", "t"), ("a", "b")] {
    network.add_link_failing(a, b, failure)
  }

  network
}

// The same bridge, given the chance that a link works.
pub fn flimsy_bridge(works: F64) -> Network {
  var network = Network()
  for link in 0..5 {
    (a, b) = bridge(0.5).ends(link)
    network.add_link(a, b, works)
  }

  network
}

// The nodes have names such as "0,0".
pub fn grid(columns: Int, rows: Int, failure: F64) -> Network {
  var network = Network()
  for x in 0..columns {
    for y in 0..rows {
      if x > 0 { network.add_link_failing("{x - 1},{y}", "{x},{y}", failure) }
      if y > 0 { network.add_link_failing("{x},{y - 1}", "{x},{y}", failure) }
    }
  }

  network
}

// A grid whose last row is linked to its first. With one column, that's a ring.
pub fn tube(columns: Int, rows: Int) -> Network {
  var network = grid(columns, rows, 0.1)
  for x in 0..columns { network.add_link_failing("{x},{rows - 1}", "{x},0", 0.1) }
  network
}

// Each host has a link to each switch. They have names such as "host 0" and "switch 0".
pub fn data_center(switches: Int, hosts: Int, failure: F64) -> Network {
  var network = Network()
  for host in 0..hosts {
    for switch in 0..switches {
      network.add_link_failing("host {host}", "switch {switch}", failure)
    }
  }

  network
}

// Gives each node a chance of failing.
pub fn with_failing_nodes(take network: Network, failure: F64) -> Network {
  for name in network.nodes() { network.set_node_failing(name, failure) }
  network
}

// A square grid whose nodes fail, and where a risk covers each node's links to its right and below.
pub fn ducted_grid(side: Int) -> Network {
  var network = Network()
  for y in 0..side {
    for x in 0..side {
      var links = List<Size>()
      if x < side - 1 {
        links.push(network.add_link_failing("{x},{y}", "{x + 1},{y}", 0.01))
      }

      if y < side - 1 {
        links.push(network.add_link_failing("{x},{y}", "{x},{y + 1}", 0.01))
      }

      if links.size == 2 { network.add_risk("{x},{y}", 0.001, links) }
    }
  }

  with_failing_nodes(network, 0.001)
}
