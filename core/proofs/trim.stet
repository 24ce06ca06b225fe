// Proves that no idle link is kept.

part of trim

// Two nodes are in the same group exactly when they're tied.
spec fn is_grouping(topology: Topology, chances: [Chance], group_of: [Size]) -> Bool {
  group_of.size == topology.links_at.size
    and (every node, group in group_of {
      group < group_of.size and are_tied(topology, chances, node, group)
    })
    and every link, ends in topology.links {
      not never_fails(chances, link) or group_of[ends.a] == group_of[ends.b]
    }
}

// The merged network's links so far join the groups of the original ones' ends.
spec fn is_merging(
  topology: Topology,
  chances: [Chance],
  group_of: [Size],
  merged: Topology,
) -> Bool {
  merged.links_at.size == topology.links_at.size
    and group_of.size == topology.links_at.size
    and merged.links.size <= topology.links.size
    and chances.size == topology.links.size
    and every link, ends in merged.links {
      ends.a == group_of[topology.links[link].a]
        and ends.b
          == if chances[link].up == 0.0 { ends.a } else { group_of[topology.links[link].b] }
    }
}

spec fn are_groups_of(group_of: [Size], nodes: [Size], groups: [Size]) -> Bool {
  (every node in nodes { node < group_of.size and groups.has(group_of[node]) })
    and every group in groups {
      any node in nodes { group_of.get(node) == group }
    }
}

// The link isn't a loop or in a spur, and the chosen nodes are connected with every link up.
spec fn may_be_on_route(topology: Topology, chosen: [Size], link: Size) -> Bool {
  ends = topology.links.get(link) else return false
  ends.a != ends.b and not disconnects(topology, chosen, []) and every spur: Spur {
    if hangs_from_gate(spur, topology, chosen) { not spur.has(ends.a) and not spur.has(ends.b) }
  }
}

proof fn kept_is_not_idle(
  topology: Topology,
  chances: [Chance],
  chosen: [Size],
  group_of: [Size],
  merged: Topology,
  groups: [Size],
  link: Size,
) {
  require is_grouping(topology, chances, group_of), is_merging(topology, chances, group_of, merged)
  require merged.links.size == topology.links.size, are_groups_of(group_of, chosen, groups)
  require may_be_on_route(merged, groups, link)

  claim not is_idle(topology, chances, chosen, link)

  ends = topology.links[link]
  tied_share_a_group(topology, chances, group_of, ends.a, ends.b)
  prove every side: List<Bool> {
    if is_gulf(topology, chances, side) { not separates_chosen(chosen, side) }
  }

  prove every spur: Spur {
    if spur.hangs(topology, chances, chosen) { not spur.has(ends.a) and not spur.has(ends.b) }
  } by {
    kept_is_not_in_spur(topology, chances, chosen, group_of, merged, groups, link, spur)
  }
}

proof fn tied_share_a_group(
  topology: Topology,
  chances: [Chance],
  group_of: [Size],
  a: Size,
  b: Size,
) {
  require is_grouping(topology, chances, group_of), a < group_of.size, b < group_of.size

  claim if are_tied(topology, chances, a, b) { group_of[a] == group_of[b] }

  side = group_of.map(group => group == group_of[a])
  prove spares_perfect_links(topology, chances, side)
}

// Without its gate's group, a spur is still one in the merged network.
proof fn kept_is_not_in_spur(
  topology: Topology,
  chances: [Chance],
  chosen: [Size],
  group_of: [Size],
  merged: Topology,
  groups: [Size],
  link: Size,
  spur: Spur,
) {
  require is_grouping(topology, chances, group_of), is_merging(topology, chances, group_of, merged)
  require merged.links.size == topology.links.size, are_groups_of(group_of, chosen, groups)
  require may_be_on_route(merged, groups, link), spur.hangs(topology, chances, chosen)

  claim not spur.has(topology.links[link].a) and not spur.has(topology.links[link].b)

  gate = group_of[spur.gate]
  prove every node in 0..group_of.size {
    if are_tied(topology, chances, node, spur.gate) { group_of[node] == gate }
  } by {
    tied_share_a_group(topology, chances, group_of, node, spur.gate)
  }

  nodes = range_list(0, group_of.size).map(node => spur.has(node) and group_of[node] != gate)
  prove spares_perfect_links(topology, chances, nodes)
  prove every node, group in group_of { nodes[node] == nodes[group] }
  prove hangs_from_gate(Spur { nodes, gate }, merged, groups)
}

// Like `hangs`, for a network whose perfect links have been merged and dead ones dropped.
spec fn hangs_from_gate(spur: Spur, topology: Topology, chosen: [Size]) -> Bool {
  (every node in chosen { not spur.has(node) }) and every ends in topology.links {
    spur.has(ends.a) == spur.has(ends.b)
      or (if spur.has(ends.a) { ends.b } else { ends.a }) == spur.gate
  }
}

spec fn are_neighbors(topology: Topology, a: Size, b: Size) -> Bool {
  any ends in topology.links {
    (ends.a == a and ends.b == b) or (ends.a == b and ends.b == a)
  }
}

// Each visit but the first comes from an earlier one, along a link, and `ranks` finds them by node.
spec fn is_tree(topology: Topology, root: Size, visits: [Visit], ranks: [Size?]) -> Bool {
  ranks.size == topology.links_at.size
    and (every rank, visit in visits {
      visit.node < ranks.size
        and ranks[visit.node] == rank
        and comes_from(topology, root, visits, visit, rank)
    })
    and every node, rank in ranks {
      if rank is some(at) { at < visits.size and visits[at].node == node }
    }
}

spec fn comes_from(
  topology: Topology,
  root: Size,
  visits: [Visit],
  visit: Visit,
  rank: Int,
) -> Bool {
  if rank == 0 { return visit.node == root and visit.parent == 0 }
  visit.parent < rank
    and visit.parent < visits.size
    and are_neighbors(topology, visits[visit.parent].node, visit.node)
}

spec fn gate_rank(spur: Spur, ranks: [Size?]) -> Int {
  if spur.gate < ranks.size and ranks[spur.gate] is some(rank) {
    rank
  } else {
    ranks.size + (1 << 60)
  }
}

// The visits in a spur come after its gate, and make up whole subtrees that hang from it.
spec fn is_below_gate(spur: Spur, visits: [Visit], ranks: [Size?]) -> Bool {
  every rank, visit in visits {
    visit.parent < visits.size
      and if spur.has(visit.node) {
        gate_rank(spur, ranks) < rank
          and (spur.has(visits[visit.parent].node) or visit.parent == gate_rank(spur, ranks))
      } else {
        not spur.has(visits[visit.parent].node)
      }
  }
}

proof fn spur_is_below_gate(
  topology: Topology,
  chosen: [Size],
  root: Size,
  visits: [Visit],
  ranks: [Size?],
  spur: Spur,
) {
  require is_tree(topology, root, visits, ranks),
    hangs_from_gate(spur, topology, chosen),
    not spur.has(root)

  claim is_below_gate(spur, visits, ranks)

  // The search starts outside the spur, so it can only get in after it has visited the gate.
  prove every rank in 0..visits.size {
    if spur.has(visits[rank].node) { gate_rank(spur, ranks) < rank }
  }
}

proof fn visit_is_on_roots_side(
  topology: Topology,
  root: Size,
  visits: [Visit],
  ranks: [Size?],
  side: [Bool],
  rank: Size,
) {
  require is_tree(topology, root, visits, ranks),
    is_division(topology, [], side),
    rank < visits.size
  decreases rank

  claim side.get(visits[rank].node) == side.get(root)

  if rank > 0 {
    visit_is_on_roots_side(topology, root, visits, ranks, side, visits[rank].parent)
  }
}

// No visit in a spur leads to a chosen node, or reaches back past the gate.
spec fn are_spurs_shut(
  topology: Topology,
  chosen: [Size],
  visits: [Visit],
  ranks: [Size?],
  leads_to_chosen: [Bool],
  reaches_back: [Int],
) -> Bool {
  leads_to_chosen.size == visits.size and reaches_back.size == visits.size and every spur: Spur {
    if hangs_from_gate(spur, topology, chosen) {
      every rank, visit in visits {
        if spur.has(visit.node) {
          not leads_to_chosen[rank] and reaches_back[rank] >= gate_rank(spur, ranks)
        }
      }
    }
  }
}
