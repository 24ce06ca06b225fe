// Says when a link can't affect the outcome. It's in terms of ways to divide the nodes into two
// sides, so it owes nothing to the searches that find such links.

import ./breaks { parts_chosen }
import ./chance { Chance }
import ./topology { Topology }

// A link that never works is judged as if it sometimes did, since mending it may help.
pub spec fn can_be_ignored(
  topology: Topology,
  chances: [Chance],
  chosen: [Size],
  link: Size,
) -> Bool {
  chance = chances.get(link) else return false
  hoped = if chance.up == 0.0 {
    chances.with_item_at(link, Chance.of_working(0.5))
  } else {
    chances
  }

  is_idle(topology, hoped, chosen, link)
}

// The link is perfect, a loop or bypassed by perfect links, or nothing could connect the chosen
// nodes, or it's in a spur.
pub spec fn is_idle(topology: Topology, chances: [Chance], chosen: [Size], link: Size) -> Bool {
  opaque

  ends = topology.links.get(link) else return false
  are_tied(topology, chances, ends.a, ends.b)
    or (any side: List<Bool> {
      is_gulf(topology, chances, side) and parts_chosen(chosen, side)
    })
    or any spur: Spur {
      spur.hangs(topology, chances, chosen) and (spur.has(ends.a) or spur.has(ends.b))
    }
}

// Whether two nodes are the same, or are joined by links that never fail.
pub spec fn are_tied(topology: Topology, chances: [Chance], a: Size, b: Size) -> Bool {
  every side: List<Bool> {
    if spares_perfect_links(topology, chances, side) { side.get(a) == side.get(b) }
  }
}

pub spec fn spares_perfect_links(topology: Topology, chances: [Chance], side: [Bool]) -> Bool {
  side.size == topology.links_at.size and every link, ends in topology.links {
    not never_fails(chances, link) or side[ends.a] == side[ends.b]
  }
}

// Whether a division is only crossed by links that never work.
pub spec fn is_gulf(topology: Topology, chances: [Chance], side: [Bool]) -> Bool {
  side.size == topology.links_at.size and every link, ends in topology.links {
    never_works(chances, link) or side[ends.a] == side[ends.b]
  }
}

// Some of the network's nodes, and the one that leads to them.
pub data Spur { nodes: List<Bool>, gate: Size }

pub spec fn Spur.has(self, node: Size) -> Bool { node < @nodes.size and @nodes[node] }

// Whether the spur has no chosen node, and a route that went in would have to come out the same
// way.
pub spec fn Spur.hangs(self, topology: Topology, chances: [Chance], chosen: [Size]) -> Bool {
  @gate < topology.links_at.size
    and (every node in chosen { not @has(node) })
    and every link, ends in topology.links {
      never_works(chances, link)
        or @has(ends.a) == @has(ends.b)
        or are_tied(topology, chances, if @has(ends.a) { ends.b } else { ends.a }, @gate)
    }
}

pub spec fn never_fails(chances: [Chance], link: Int) -> Bool {
  chances.get(link) is some(chance) and chance.down == 0.0
}

pub spec fn never_works(chances: [Chance], link: Int) -> Bool {
  chances.get(link) is some(chance) and chance.up == 0.0 and chance.down > 0.0
}

// These show that the definition takes in the everyday cases.

pub proof fn loops_and_perfect_links_are_idle(
  topology: Topology,
  chances: [Chance],
  chosen: [Size],
  link: Size,
) {
  require link < topology.links.size
  require topology.links[link].a == topology.links[link].b or never_fails(chances, link)

  claim is_idle(topology, chances, chosen, link)
}

pub proof fn dead_ends_are_idle(
  topology: Topology,
  chances: [Chance],
  chosen: [Size],
  link: Size,
  tip: Size,
) {
  require tip < topology.node_count(), topology.links_at[tip] == [link], not chosen.has(tip)

  claim is_idle(topology, chances, chosen, link)

  nodes = range_list(0, topology.node_count()).map(node => node == tip)
  prove Spur { nodes, gate: topology.links[link].other(tip) }.hangs(topology, chances, chosen)
}
