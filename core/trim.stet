// Leaves out the links that can't affect the outcome. The search never sees them, which is why
// their importance is exactly zero however small the budget is.

part proofs/trim

import graph { UnionFind }
import ./breaks { disconnects, is_division, separates_chosen }
import ./chance { Chance }
import ./draft { Draft }
import ./idle { Spur, are_tied, is_gulf, is_idle, never_fails, spares_perfect_links }
import ./units { Units }
import ./topology { Topology }

// A network in which each link that never fails has its ends merged.
pub data Trimmed {
  merged: Topology,
  chosen: Set<Size>,
  // The links that matter, in order.
  links: List<Size>,
}

pub fn trimmed(topology: Topology, chances: [Chance], chosen: [Size]) -> Trimmed {
  require chances.size == topology.links.size

  claim every link in result.links { link < topology.links.size }
  claim every link in result.links { not is_idle(topology, chances, chosen, link) }

  group_of = groups_of(topology, chances)

  // A link that never works becomes a loop, so that the others keep their numbers.
  var merged = Topology(topology.node_count())
  for link, ends in topology.links {
    invariant merged.links.size == link and is_merging(topology, chances, group_of, merged)

    a = group_of[ends.a]
    merged.add_link(a, if chances[link].up == 0.0 { a } else { group_of[ends.b] })
  }

  var chosen_groups = Set<Size>()
  for node in chosen { chosen_groups.add(group_of[node]) }

  links = links_on_routes(merged, chosen_groups.keys())
  prove every link in links { not is_idle(topology, chances, chosen, link) } by {
    kept_is_not_idle(topology, chances, chosen, group_of, merged, chosen_groups.keys(), link)
  }

  Trimmed { merged, chosen: chosen_groups, links }
}

pub fn Trimmed.draft(self, edit units: Units) -> Draft {
  var draft = @bare_draft()
  for link in @links {
    ends = @merged.links[link]
    draft.add_link(edit units, ends.a, ends.b, units.of_part(link))
  }

  draft
}

// A draft with the nodes, and no links yet.
pub fn Trimmed.bare_draft(self) -> Draft {
  var draft = Draft(@chosen.size)
  draft.reserve(@merged.node_count())
  for node in 0..@merged.node_count() { draft.add_node(@chosen.has(node)) }
  draft
}

// For each node, the first of those that perfect links join it to.
fn groups_of(topology: Topology, chances: [Chance]) -> List<Size> {
  claim is_grouping(topology, chances, result)

  var groups = UnionFind()
  for link, ends in topology.links {
    invariant every node in 0..topology.node_count() {
      0 <= groups.smallest_in_set(node) <= node
        and are_tied(topology, chances, node, groups.smallest_in_set(node))
    }

    invariant every done, each in topology.links[..link] {
      not never_fails(chances, done)
        or groups.smallest_in_set(each.a) == groups.smallest_in_set(each.b)
    }

    if chances[link].down == 0.0 { _ = groups.union(ends.a, ends.b) }
  }

  groups.labels(topology.node_count())
}

// Returns the links that lie on a route between two chosen nodes which visits no node twice. It
// returns none if the chosen nodes are apart even with every link up.
fn links_on_routes(topology: Topology, chosen: [Size]) -> List<Size> {
  claim every link in result { may_be_on_route(topology, chosen, link) }

  root = chosen.first() else return []
  (visits, ranks) = depth_first(topology, root)
  prove every spur: Spur {
    if hangs_from_gate(spur, topology, chosen) { is_below_gate(spur, visits, ranks) }
  } by {
    spur_is_below_gate(topology, chosen, root, visits, ranks, spur)
  }

  var leads_to_chosen = List.filled(visits.size, false)
  for done, node in chosen {
    invariant every earlier in chosen[..done] {
      earlier < ranks.size and ranks[earlier] is not none
    }

    invariant every rank, leads in leads_to_chosen { not leads or chosen.has(visits[rank].node) }

    leads_to_chosen[ranks[node] else return []] = true
  }

  prove every side: List<Bool> {
    if is_division(topology, [], side) {
      every rank in 0..visits.size { side.get(visits[rank].node) == side.get(root) }
    }
  } by {
    prove every rank in 0..visits.size { side.get(visits[rank].node) == side.get(root) } by {
      visit_is_on_roots_side(topology, root, visits, ranks, side, rank)
    }
  }

  // The earliest visit that each visit's subtree has a link to.
  var reaches_back = List.filled_by(visits.size, rank => rank)
  for rank, visit in reverse visits {
    invariant are_spurs_shut(topology, chosen, visits, ranks, leads_to_chosen, reaches_back)

    for link in topology.links_at[visit.node] {
      neighbor = ranks[topology.links[link].other(visit.node)] else panic("neighbors are visited")
      reaches_back[rank] = min(reaches_back[rank], neighbor)
    }

    reaches_back[visit.parent] = min(reaches_back[visit.parent], reaches_back[rank])
    if leads_to_chosen[rank] { leads_to_chosen[visit.parent] = true }
  }

  // A subtree that only hangs from its parent starts a new biconnected block. A route can't leave
  // such a subtree again, so the block only counts if there's a chosen node in it or beyond it.
  var is_on_route = List<Bool>()
  for rank, visit in visits {
    invariant is_on_route.size == rank
    invariant every spur: Spur {
      if hangs_from_gate(spur, topology, chosen) {
        every at in 0..rank { not (is_on_route[at] and spur.has(visits[at].node)) }
      }
    }

    starts_block = rank == 0 or reaches_back[rank] >= visit.parent
    is_on_route.push(if starts_block { leads_to_chosen[rank] } else { is_on_route[visit.parent] })
  }

  // A link is in the same block as the end that was visited later.
  var found = List<Size>()
  for link, ends in topology.links {
    if ranks[ends.a] is some(a) and ranks[ends.b] is some(b) and a != b and is_on_route[max(a, b)] {
      found.push(link)
    }
  }

  found
}

// A node, and the rank of the visit that led to it. The first visit is its own parent.
data Visit { node: Size, parent: Size }

// Returns the visits of a depth-first search, and each node's rank among them.
fn depth_first(topology: Topology, root: Size) -> (List<Visit>, List<Size?>) {
  claim is_tree(topology, root, result.0, result.1)

  var visits = List<Visit>(), ranks = List<Size?>.filled(topology.node_count(), none)
  var stack: List<Visit> = [Visit { node: root, parent: 0 }]
  while stack.pop() is some(visit) {
    invariant every next in stack { comes_from(topology, root, visits, next, visits.size) }

    if ranks[visit.node] is not none { continue }
    rank = visits.size
    ranks[visit.node] = rank
    visits.push(visit)
    for link in topology.links_at[visit.node] {
      stack.push(Visit { node: topology.links[link].other(visit.node), parent: rank })
    }
  }

  (visits, ranks)
}
