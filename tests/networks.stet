// Builds the networks that several tests use. It isn't a .tests file, so that the scripts in test/
// can import it too. README.md's town is in caller.tests, which can't import anything from here.

import odds { Network }

pub fn from_links(links: [(Text, Text)], failure: F64) -> Network {
  var network = Network()
  for (a, b) in links { network.add_link_failing(a, b, failure) }
  network
}

// Two routes from s to t, with a link across them that comes last.
pub fn diamond(failure: F64) -> Network {
  from_links([("s", "a"), ("s", "b"), ("a", "t"), ("b", "t"), ("a", "b")], failure)
}

// The same diamond, given the chance that a link works.
pub fn flimsy_diamond(works: F64) -> Network {
  var network = Network()
  for link in 0..5 {
    (a, b) = diamond(0.5).ends(link)
    network.add_link(a, b, works)
  }

  network
}

// Each joint, from "0" to the count, has a diamond that leads to the next.
pub fn diamonds_in_a_row(count: Int, works: F64) -> Network {
  var network = Network()
  for at in 0..count {
    for side in ["a{at}", "b{at}"] {
      network.add_link("{at}", side, works)
      network.add_link(side, "{at + 1}", works)
    }

    network.add_link("a{at}", "b{at}", works)
  }

  network
}

// The nodes have names such as "0,0".
pub fn grid_links(columns: Int, rows: Int) -> List<(Text, Text)> {
  var links = List<(Text, Text)>()
  for x in 0..columns {
    for y in 0..rows {
      if x > 0 { links.push(("{x - 1},{y}", "{x},{y}")) }
      if y > 0 { links.push(("{x},{y - 1}", "{x},{y}")) }
    }
  }

  links
}

pub fn grid(columns: Int, rows: Int, failure: F64) -> Network {
  from_links(grid_links(columns, rows), failure)
}

// A grid whose last row is linked to its first. With one column, that's a ring.
pub fn tube(columns: Int, rows: Int) -> Network {
  var network = grid(columns, rows, 0.1)
  for x in 0..columns { network.add_link_failing("{x},{rows - 1}", "{x},0", 0.1) }
  network
}

// Each node has a link to the next, and the last has one to the first, which is "0".
pub fn ring(size: Int, failure: F64) -> Network {
  var network = Network()
  for node in 0..size {
    network.add_link_failing("{node}", "{(node + 1) % size}", failure)
  }

  network
}

// Each host has a link to each switch. They have names such as "host 0" and "switch 0".
pub fn data_center(switches: Int, hosts: Int, failure: F64) -> Network {
  var network = Network()
  for host in 0..hosts {
    for switch in 0..switches {
      network.add_link_failing("host {host}", "switch {switch}", failure)
    }
  }

  network
}

// Gives each node a chance of failing.
pub fn with_failing_nodes(take network: Network, failure: F64) -> Network {
  for name in network.nodes() { network.set_node_failing(name, failure) }
  network
}

// A square grid whose nodes fail, and where a risk covers each node's links to its right and below.
pub fn ducted_grid(side: Int) -> Network {
  var network = Network()
  for y in 0..side {
    for x in 0..side {
      var links = List<Size>()
      if x < side - 1 {
        links.push(network.add_link_failing("{x},{y}", "{x + 1},{y}", 0.01))
      }

      if y < side - 1 {
        links.push(network.add_link_failing("{x},{y}", "{x},{y + 1}", 0.01))
      }

      if links.size == 2 { network.add_risk("{x},{y}", 0.001, links) }
    }
  }

  with_failing_nodes(network, 0.001)
}
