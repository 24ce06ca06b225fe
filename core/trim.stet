// Leaves out the links that can't affect the outcome. The search never sees them, which is why
// their importance is exactly zero however small the budget is.

import graph { UnionFind }
import ./chance { Chance }
import ./draft { Draft }
import ./parts { Parts }
import ./topology { Topology }

// Returns a draft with just the links that matter. A link that never fails has its ends merged, and
// one that never works is dropped.
pub fn trimmed(topology: Topology, chosen: [Size], edit parts: Parts) -> Draft {
  chances = List.filled_by(topology.links.size, link => parts.chance(parts.of_link(link)))
  var groups = UnionFind()
  for link, ends in topology.links {
    if chances[link].down == 0.0 { _ = groups.union(ends.a, ends.b) }
  }

  // A link that never works becomes a loop, so that the others keep their numbers.
  var merged = Topology(topology.node_count())
  for link, ends in topology.links {
    a = groups.find(ends.a)
    merged.add_link(a, if chances[link].up == 0.0 { a } else { groups.find(ends.b) })
  }

  var chosen_groups = Set<Size>()
  for node in chosen { chosen_groups.add(groups.find(node)) }

  var draft = Draft(chosen_groups.size)
  for node in 0..merged.node_count() { draft.add_node(chosen_groups.has(node)) }
  for link in links_on_routes(merged, chosen_groups.keys()) {
    ends = merged.links[link]
    draft.add_link(edit parts, ends.a, ends.b, parts.of_link(link))
  }

  draft
}

// Returns the links that lie on a route between two chosen nodes which visits no node twice. It
// returns none if the chosen nodes are apart even with every link up.
fn links_on_routes(topology: Topology, chosen: [Size]) -> List<Size> {
  root = chosen.first() else return []
  (visits, ranks) = depth_first(topology, root)
  var leads_to_chosen = List.filled(visits.size, false)
  for node in chosen { leads_to_chosen[ranks[node] else return []] = true }

  // The earliest visit that each visit's subtree has a link to.
  var reaches_back = List.filled_by(visits.size, rank => rank)
  for rank, visit in reverse visits {
    for link in topology.links_at[visit.node] {
      neighbor = ranks[topology.links[link].other(visit.node)] else panic("neighbors are visited")
      reaches_back[rank] = min(reaches_back[rank], neighbor)
    }

    reaches_back[visit.parent] = min(reaches_back[visit.parent], reaches_back[rank])
    if leads_to_chosen[rank] { leads_to_chosen[visit.parent] = true }
  }

  // A subtree that only hangs from its parent starts a new biconnected block. A route can't leave
  // such a subtree again, so the block only counts if there's a chosen node in it or beyond it.
  var is_on_route = List<Bool>()
  for rank, visit in visits {
    starts_block = rank == 0 or reaches_back[rank] >= visit.parent
    is_on_route.push(if starts_block { leads_to_chosen[rank] } else { is_on_route[visit.parent] })
  }

  // A link is in the same block as the end that was visited later.
  var found = List<Size>()
  for link, ends in topology.links {
    if ranks[ends.a] is some(a) and ranks[ends.b] is some(b) and a != b and is_on_route[max(a, b)] {
      found.push(link)
    }
  }

  found
}

// A node, and the rank of the visit that led to it. The first visit is its own parent.
data Visit { node: Size, parent: Size }

// Returns the visits of a depth-first search, and each node's rank among them.
fn depth_first(topology: Topology, root: Size) -> (List<Visit>, List<Size?>) {
  var visits = List<Visit>(), ranks = List<Size?>.filled(topology.node_count(), none)
  var stack: List<Visit> = [Visit { node: root, parent: 0 }]
  while stack.pop() is some(visit) {
    if ranks[visit.node] is not none { continue }
    rank = visits.size
    ranks[visit.node] = rank
    visits.push(visit)
    for link in topology.links_at[visit.node] {
      stack.push(Visit { node: topology.links[link].other(visit.node), parent: rank })
    }
  }

  (visits, ranks)
}
