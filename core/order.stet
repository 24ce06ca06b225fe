// Chooses the order in which the search takes up the nodes. Any order in which each node comes
// after a neighbor gives true bounds, but the work grows steeply with the frontier: the nodes that
// have been reached and still have links ahead.

import ./draft { Node }

// Returns the nodes that a chosen node can reach. It starts at a chosen one, so that the links
// which matter most are looked at first.
//
// Three orders are measured, and the narrowest is usually taken. But if only the one for clusters
// keeps its frontier well attached, a fourth is made, which takes the clusters in a better order.
pub fn sweep_order(nodes: [Node]) -> List<Size> {
  chosen = nodes.find_where(node => node.is_chosen) else return []
  start = breadth_first(nodes, [chosen]).last_where(node => nodes[node].is_chosen) else chosen
  for_mesh = measured(nodes, breadth_first(nodes, [start]))
  for_clusters = measured(nodes, fewest_loose_ends_first(nodes, start))
  for_hubs = measured(nodes, nearest_to_done_first(nodes, start))
  if is_far_looser(for_mesh, for_clusters) and is_far_looser(for_hubs, for_clusters) {
    chosen_clusters_first(nodes, start, for_clusters.order)
  } else {
    narrowest([for_mesh, for_clusters, for_hubs])
  }
}

fn narrowest(candidates: [Candidate]) -> List<Size> {
  candidates.min_by(each => each.frontier_total)?.order else panic("there are orders")
}

// These were found by trial. A fat tree of 8 pods has to pass them, and lower ones widen the bounds
// of some other designs.
const tolerable_looseness = 5.0
const tolerable_ratio = 3.0

// Width alone misjudges a fat tree. The order for hubs is a little narrower there, but it leaves
// every core switch hanging by one link, and the search then has to tell apart all the likely ways
// for those links to fail. Going pod by pod soon gives each core switch several links.
fn is_far_looser(candidate: Candidate, other: Candidate) -> Bool {
  candidate.looseness > max(tolerable_looseness, tolerable_ratio * other.looseness)
}

// Goes cluster by cluster, and heads for the chosen nodes. A fat tree's frontier is too wide to
// carry the likely cases through all of its pods, but most are decided once the chosen nodes have
// been reached. Its pods are all alike, so the order of the links would otherwise say how soon that
// is.
fn chosen_clusters_first(nodes: [Node], start: Size, reachable: [Size]) -> List<Size> {
  goals = reachable.filter(node => node != start and nodes[node].is_chosen)
  fewest_loose_ends_first(nodes, start, goals)
}

// This suits a mesh.
fn breadth_first(nodes: [Node], starts: [Size]) -> List<Size> {
  var order = copy starts, is_reached = List.filled(nodes.size, false), done = 0
  for start in starts { is_reached[start] = true }
  while done < order.size {
    for neighbor, _ in nodes[order[done]].links {
      if not replace(edit is_reached[neighbor], true) { order.push(neighbor) }
    }

    done += 1
  }

  order
}

// This suits many nodes that share a few hubs, since each leaves the frontier as soon as it can. It
// goes on from whichever node of the frontier has the fewest links ahead.
fn nearest_to_done_first(nodes: [Node], start: Size) -> List<Size> {
  // How many of each node's links are ahead, and how many from its first are known not to be.
  var ahead: List<Int> = nodes.map(node => node.links.size), passed = List.filled(nodes.size, 0)
  var order = List<Size>(), is_taken = List.filled(nodes.size, false), offers = Heap<Offer>()
  var next = start
  loop {
    is_taken[next] = true
    order.push(next)
    for node, _ in nodes[next].links {
      ahead[node] -= 1
      if is_taken[node] and ahead[node] > 0 {
        offers.push(Offer { node, cost: ahead[node], made_at: order.size }, is_better)
      }
    }

    offers.push(Offer { node: next, cost: ahead[next], made_at: order.size }, is_better)
    while offers.peek() is some(offer) and ahead[offer.node] == 0 { _ = offers.pop(is_better) }
    from = offers.peek()?.node else return order
    while is_taken[nodes[from].links.key_at(passed[from])] { passed[from] += 1 }
    next = nodes[from].links.key_at(passed[from])
  }
}

// This suits a network that branches into clusters, since it finishes one before it starts another.
// Where it has a free choice it heads for the goals.
fn fewest_loose_ends_first(nodes: [Node], start: Size, goals: [Size] = []) -> List<Size> {
  // How many more links each node would open than it would close.
  var growth: List<Int> = nodes.map(node => node.links.size)

  // Reaching a lone goal decides most cases, so it's taken as soon as it's offered. Otherwise one
  // with many links, such as a fat tree's core switch, would wait for pod after pod. No node has as
  // many links as there are nodes, so no other's growth can fall as low as this.
  if goals is [goal] { growth[goal] = -nodes.size }

  var remoteness = List<Size>.filled(nodes.size, 0)
  for at, node in breadth_first(nodes, goals) { remoteness[node] = at }

  linked_count = nodes.count(node => not node.links.is_empty())
  var order = List<Size>(), is_taken = List.filled(nodes.size, false), offers = Heap<Offer>()
  offers.push(Offer { node: start, cost: 0, made_at: 0 }, is_better)
  while offers.pop(is_better) is some(offer) {
    if replace(edit is_taken[offer.node], true) { continue }
    order.push(offer.node)
    if order.size == linked_count { break }  // All the offers that are left are stale.
    for node, _ in nodes[offer.node].links {
      if is_taken[node] { continue }
      growth[node] -= 2
      next = Offer { node, cost: growth[node], made_at: order.size, remoteness: remoteness[node] }
      offers.push(next, is_better)
    }
  }

  order
}

data Offer { node: Size, cost: Int, made_at: Size, remoteness: Size = 0 }

fn is_better(a: Offer, b: Offer) -> Bool {
  (a.cost, b.made_at, a.remoteness, a.node) < (b.cost, a.made_at, b.remoteness, b.node)
}

data Candidate {
  order: List<Size>,
  // The frontier's size, added up over the steps.
  frontier_total: Int,
  // The most nodes that the frontier would expect to have adrift at any step, with all their links
  // so far down, if links failed half the time. A search that can't finish only has to tell the
  // likely cases apart, so a node that hangs by one link costs it far more than one that has many.
  looseness: F64,
}

fn measured(nodes: [Node], take order: List<Size>) -> Candidate {
  var position = List.filled(nodes.size, 0), standings = List<Standing>()
  standings.reserve(order.size)
  for at, node in order { position[node] = at }

  var frontier_total = 0, adrift = 0.0, looseness = 0.0
  for at, node in order {
    var own = Standing { ahead: nodes[node].links.size, adrift: 1.0 }
    for neighbor, _ in nodes[node].links {
      if position[neighbor] >= at { continue }
      edit earlier = standings[position[neighbor]]
      adrift -= earlier.adrift
      earlier.pass_link()
      own.pass_link()
      adrift += earlier.adrift
      if earlier.ahead == 0 { frontier_total += at - position[neighbor] }
    }

    adrift += own.adrift
    looseness = max(looseness, adrift)
    standings.push(own)
  }

  Candidate { order, frontier_total, looseness }
}

// How many links a node has ahead, and its chance of being on the frontier and adrift.
data Standing { ahead: Int, adrift: F64 }

fn Standing.pass_link(edit self) {
  @ahead -= 1
  @adrift = if @ahead == 0 { 0.0 } else { @adrift / 2.0 }
}
