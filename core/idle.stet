// Says when a part can't affect the outcome. It's in terms of ways to divide the nodes into two
// sides, so it owes nothing to the searches that find such parts.

import ./breaks { separates_chosen }
import ./chance { Chance }
import ./hazard { Hazard }
import ./topology { Topology }

// A part that never works is judged as if it sometimes did, since mending it may help.
pub spec fn can_be_ignored(
  topology: Topology,
  hazards: [Hazard],
  chances: [Chance],
  chosen: [Size],
  part: Size,
) -> Bool {
  chance = chances.get(part) else return false
  if chance.up == 0.0 {
    is_idle_part(
      topology,
      hazards,
      chances.with_item_at(part, Chance.of_working(0.5)),
      chosen,
      part,
    )
  } else {
    chance.down == 0.0 or is_idle_part(topology, hazards, chances, chosen, part)
  }
}

// The part is an idle link, or a hazard that takes down no chosen node and only idle links.
pub spec fn is_idle_part(
  topology: Topology,
  hazards: [Hazard],
  chances: [Chance],
  chosen: [Size],
  part: Size,
) -> Bool {
  seen = link_outlooks(topology, hazards, chances, chosen)
  if part < topology.links.size { return is_idle(topology, seen, chosen, part) }
  hazard = hazards.get(part - topology.links.size) else return false
  not hazard.is_fatal(chosen) and every link in 0..topology.links.size {
    if hazard.takes_down(topology, link) { is_idle(topology, seen, chosen, link) }
  }
}

pub spec fn link_outlooks(
  topology: Topology,
  hazards: [Hazard],
  chances: [Chance],
  chosen: [Size],
) -> [Chance] {
  range_list(0, topology.links.size).map(link => outlook(topology, hazards, chances, chosen, link))
}

// A link never works if a hazard that's certain takes it down. Nor is it perfect if one can take it
// down and leave the chosen nodes up.
pub spec fn outlook(
  topology: Topology,
  hazards: [Hazard],
  chances: [Chance],
  chosen: [Size],
  link: Int,
) -> Chance {
  own = chances.get(link) else Chance { up: 0.5, down: 0.5 }
  is_doomed = any at, hazard in hazards {
    hazard.takes_down(topology, link) and chances.get(topology.links.size + at)?.up == 0.0
  }

  is_exposed = any at, hazard in hazards {
    hazard.takes_down(topology, link)
      and not hazard.is_fatal(chosen)
      and not never_fails(chances, topology.links.size + at)
  }

  if is_doomed {
    Chance { up: 0.0, down: 1.0 }
  } else if is_exposed and own.down == 0.0 {
    Chance { up: 0.5, down: 0.5 }
  } else {
    own
  }
}

// The link is perfect, a loop or bypassed by perfect links, or nothing could connect the chosen
// nodes, or it's in a spur.
pub spec fn is_idle(topology: Topology, chances: [Chance], chosen: [Size], link: Size) -> Bool {
  opaque

  ends = topology.links.get(link) else return false
  are_tied(topology, chances, ends.a, ends.b)
    or (any side: List<Bool> {
      is_gulf(topology, chances, side) and separates_chosen(chosen, side)
    })
    or any spur: Spur {
      spur.hangs(topology, chances, chosen) and (spur.has(ends.a) or spur.has(ends.b))
    }
}

// Whether two nodes are the same, or are joined by links that never fail.
pub spec fn are_tied(topology: Topology, chances: [Chance], a: Size, b: Size) -> Bool {
  every side: List<Bool> {
    if spares_perfect_links(topology, chances, side) { side.get(a) == side.get(b) }
  }
}

pub spec fn spares_perfect_links(topology: Topology, chances: [Chance], side: [Bool]) -> Bool {
  side.size == topology.links_at.size and every link, ends in topology.links {
    not never_fails(chances, link) or side[ends.a] == side[ends.b]
  }
}

// Whether a division is only crossed by links that never work.
pub spec fn is_gulf(topology: Topology, chances: [Chance], side: [Bool]) -> Bool {
  side.size == topology.links_at.size and every link, ends in topology.links {
    never_works(chances, link) or side[ends.a] == side[ends.b]
  }
}

// Some of the network's nodes, and the one that leads to them.
pub data Spur { nodes: List<Bool>, gate: Size }

pub spec fn Spur.has(self, node: Size) -> Bool { node < @nodes.size and @nodes[node] }

// Whether the spur has no chosen node, and a route that went in would have to come out the same
// way.
pub spec fn Spur.hangs(self, topology: Topology, chances: [Chance], chosen: [Size]) -> Bool {
  @gate < topology.links_at.size
    and (every node in chosen { not @has(node) })
    and every link, ends in topology.links {
      never_works(chances, link)
        or @has(ends.a) == @has(ends.b)
        or are_tied(topology, chances, if @has(ends.a) { ends.b } else { ends.a }, @gate)
    }
}

pub spec fn never_fails(chances: [Chance], link: Int) -> Bool {
  chances.get(link) is some(chance) and chance.down == 0.0
}

pub spec fn never_works(chances: [Chance], link: Int) -> Bool {
  chances.get(link) is some(chance) and chance.up == 0.0 and chance.down > 0.0
}

// These show that the definition takes in the everyday cases.

pub proof fn loops_and_perfect_links_are_idle(
  topology: Topology,
  chances: [Chance],
  chosen: [Size],
  link: Size,
) {
  require link < topology.links.size
  require topology.links[link].a == topology.links[link].b or never_fails(chances, link)

  claim is_idle(topology, chances, chosen, link)
}

pub proof fn dead_ends_are_idle(
  topology: Topology,
  chances: [Chance],
  chosen: [Size],
  link: Size,
  tip: Size,
) {
  require tip < topology.node_count(), topology.links_at[tip] == [link], not chosen.has(tip)

  claim is_idle(topology, chances, chosen, link)

  nodes = range_list(0, topology.node_count()).map(node => node == tip)
  prove Spur { nodes, gate: topology.links[link].other(tip) }.hangs(topology, chances, chosen)
}
