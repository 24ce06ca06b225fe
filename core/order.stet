// Chooses the order in which the search takes up the nodes. Any order in which each node comes
// after a neighbor gives true bounds, but the work grows steeply with the frontier: the nodes that
// have been reached and still have links ahead.

import ./draft { Node }

// Returns the nodes that a chosen node can reach. It starts at a chosen one, so that the links
// which matter most are looked at first.
pub fn sweep_order(nodes: [Node]) -> List<Size> {
  chosen = nodes.find_where(node => node.is_chosen) else return []
  start = breadth_first(nodes, chosen).last_where(node => nodes[node].is_chosen) else chosen
  orders = [
    breadth_first(nodes, start),
    fewest_loose_ends_first(nodes, start),
    nearest_to_done_first(nodes, start),
  ]
  orders.min_by(order => frontier_total(nodes, order)) else panic("there are three orders")
}

// This suits a mesh.
fn breadth_first(nodes: [Node], start: Size) -> List<Size> {
  var order: List<Size> = [start], is_reached = List.filled(nodes.size, false), done = 0
  is_reached[start] = true
  while done < order.size {
    for neighbor, _ in nodes[order[done]].links {
      if not replace(edit is_reached[neighbor], true) { order.push(neighbor) }
    }

    done += 1
  }

  order
}

// This suits many nodes that share a few hubs, since each leaves the frontier as soon as it can. It
// goes on from whichever node of the frontier has the fewest links ahead.
fn nearest_to_done_first(nodes: [Node], start: Size) -> List<Size> {
  // How many of each node's links are ahead, and how many from its first are known not to be.
  var ahead: List<Int> = nodes.map(node => node.links.size), passed = List.filled(nodes.size, 0)
  var order = List<Size>(), is_taken = List.filled(nodes.size, false), offers = Heap<Offer>()
  var next = start
  loop {
    is_taken[next] = true
    order.push(next)
    for node, _ in nodes[next].links {
      ahead[node] -= 1
      if is_taken[node] and ahead[node] > 0 {
        offers.push(Offer { node, cost: ahead[node], made_at: order.size }, is_better)
      }
    }

    offers.push(Offer { node: next, cost: ahead[next], made_at: order.size }, is_better)
    while offers.peek() is some(offer) and ahead[offer.node] == 0 { _ = offers.pop(is_better) }
    from = offers.peek()?.node else return order
    while is_taken[nodes[from].links.key_at(passed[from])] { passed[from] += 1 }
    next = nodes[from].links.key_at(passed[from])
  }
}

// This suits a network that branches into clusters, since it finishes one before it starts another.
fn fewest_loose_ends_first(nodes: [Node], start: Size) -> List<Size> {
  // How many more links each node would open than it would close.
  var growth: List<Int> = nodes.map(node => node.links.size)
  var order = List<Size>(), is_taken = List.filled(nodes.size, false), offers = Heap<Offer>()
  offers.push(Offer { node: start, cost: 0, made_at: 0 }, is_better)
  while offers.pop(is_better) is some(offer) {
    if replace(edit is_taken[offer.node], true) { continue }
    order.push(offer.node)
    for node, _ in nodes[offer.node].links {
      if is_taken[node] { continue }
      growth[node] -= 2
      offers.push(Offer { node, cost: growth[node], made_at: order.size }, is_better)
    }
  }

  order
}

data Offer { node: Size, cost: Int, made_at: Size }

fn is_better(a: Offer, b: Offer) -> Bool {
  (a.cost, b.made_at, a.node) < (b.cost, a.made_at, b.node)
}

// The frontier's size, added up over the steps of an order.
fn frontier_total(nodes: [Node], order: [Size]) -> Int {
  var position = List.filled(nodes.size, 0), total = 0
  for at, node in order { position[node] = at }
  for at, node in order {
    var last = at
    for neighbor, _ in nodes[node].links { last = max(last, position[neighbor]) }
    total += last - at
  }

  total
}
