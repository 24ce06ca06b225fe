// Finds the breaking sets of links up to a size.
//
// A breaking set with no link to spare leaves the network in exactly two pieces, each with a chosen
// node. So the search grows one piece, the inside, a neighbor at a time, and lists the links that
// leave it. It only branches on a piece that leads to a set, so few sets take few branches.

import ./breaks { are_apart, check_breaking_set, is_breaking_set }
import ./lineup { Lineup }
import ./piece { Piece }
import ./routes { Routes }
import ./topology { Topology }

type Side = inside | outside | undecided

// The sets are in order of size and then of their links, and each set's links are in order too.
pub fn breaking_sets(topology: Topology, chosen: [Size], max_size: Size) -> List<List<Size>> {
  require chosen.all(node => node < topology.node_count())

  claim every links in result {
    links.size <= max_size and is_breaking_set(topology, [], chosen, links)
  }

  var found = search(topology, chosen, max_size)
  found.sort_by(links => (links.size, links[..]))
  if not found.all(
    links => links.size <= max_size and check_breaking_set(topology, [], chosen, links)
  ) {
    panic("the search only finds breaking sets")
  }

  found
}

fn search(topology: Topology, chosen: [Size], max_size: Size) -> List<List<Size>> {
  if are_apart(topology, chosen, []) { return [[]] }
  lineup = Lineup.of(topology, chosen) else return []
  var found = List<List<Size>>(), sides = List.filled(topology.node_count(), Side.undecided)
  var routes = Routes(topology)
  sides[lineup.root] = :outside
  for node in lineup.others {
    // Most nodes have too many routes to be cut off, and finding those nearby is far cheaper than a
    // pass over the network.
    if routes.count(topology, [node], max_size, goal => sides[goal] == :outside) is not none {
      sides[node] = :inside
      found.append(borders(topology, lineup.root, node, sides, max_size, edit routes))
    }

    sides[node] = :outside
  }

  found
}

// Tries each way to place the undecided nodes that leaves both sides in one piece.
fn borders(
  topology: Topology,
  root: Size,
  cut_off: Size,
  start: [Side],
  max_size: Size,
  edit routes: Routes,
) -> List<List<Size>> {
  var found = List<List<Size>>(), stack: List<List<Side>> = [copy start]
  while stack.pop() is some(popped) {
    widened = within_limit(topology, popped, max_size, edit routes) else continue
    var sides = with_pockets_filled(topology, root, widened) else continue
    border = links_leaving(topology, sides)
    if undecided_end(topology, sides, border) is some(node) {
      // A border within the size is a set itself, and can't have too many routes across it.
      if border.size > max_size {
        if spread_inside(topology, edit sides, node, max_size, edit routes) {
          stack.push(sides)
          continue
        }

        if not leads_to_set(topology, root, cut_off, sides, max_size, edit routes) { continue }
      }

      // Outside is tried first. That puts a link in the set, so the stack can't grow far past
      // max_size.
      sides[node] = :inside
      stack.push(sides)
      sides[node] = :outside
      stack.push(sides)
    } else {
      found.push(border)
    }
  }

  found
}

// Whether the undecided nodes can be placed so that the outside is in one piece, with a border of
// at most `limit` links. Counting routes doesn't settle that, since the narrowest border may leave
// the outside in several pieces.
//
// This looks for the largest such outside. It holds all that the root can reach without crossing
// the narrowest border, since adding that never widens it. So only the nodes beyond are tried both
// ways, and each choice adds a route or puts a link in the border, as in listing "important cuts".
fn leads_to_set(
  topology: Topology,
  root: Size,
  cut_off: Size,
  start: [Side],
  limit: Size,
  edit routes: Routes,
) -> Bool {
  var stack: List<List<Side>> = [copy start]
  while stack.pop() is some(popped) {
    if count_across(topology, popped, limit, edit routes) is none { continue }
    var is_behind_border = List.filled(popped.size, false)
    for node in routes.reached() { is_behind_border[node] = true }
    with_root = Piece.around(topology, root, (_, node) => not is_behind_border[node])
    if holds_outside(with_root, popped) { return true }

    var sides = copy popped, beyond = List<Size>()
    for node in 0..sides.size {
      if not with_root.has(node) { continue }
      sides[node] = :outside
      for link in topology.links_at[node] {
        neighbor = topology.links[link].other(node)
        if not with_root.has(neighbor) { beyond.push(neighbor) }
      }
    }

    // The largest outside leaves the rest in one piece. So this too only branches at a real set.
    with_cut_off = Piece.around(topology, cut_off, (_, node) => not with_root.has(node))
    if beyond.any(node => not with_cut_off.has(node)) { continue }
    next = beyond.first_where(node => sides[node] == :undecided) else continue
    sides[next] = :inside
    stack.push(sides)
    sides[next] = :outside
    stack.push(sides)
  }

  false
}

// Moves `first` inside if it has more than `limit` routes there, since no set could separate it
// from the inside, and goes on with its neighbors. That takes in a mesh in a few steps, where
// `borders` would make a pass for each node. Returns whether it moved any.
fn spread_inside(
  topology: Topology,
  edit sides: [Side],
  first: Size,
  limit: Size,
  edit routes: Routes,
) -> Bool {
  // It stops after about a pass's work, since `borders` may have a quicker way to place the rest.
  var waiting: List<Size> = [first], work = 0
  while work < sides.size and waiting.pop() is some(node) {
    if sides[node] != :undecided { continue }
    if routes.count(topology, [node], limit, goal => sides[goal] == :inside) is none {
      sides[node] = :inside
      for link in topology.links_at[node] { waiting.push(topology.links[link].other(node)) }
    }

    work += routes.reached().size
  }

  sides[first] == :inside
}

fn links_leaving(topology: Topology, sides: [Side]) -> List<Size> {
  var links = List<Size>()
  for link, ends in topology.links {
    if (sides[ends.a] == :inside) != (sides[ends.b] == :inside) { links.push(link) }
  }

  links
}

fn undecided_end(topology: Topology, sides: [Side], links: [Size]) -> Size? {
  for link in links {
    ends = topology.links[link]
    if sides[ends.a] == :undecided { return ends.a }
    if sides[ends.b] == :undecided { return ends.b }
  }

  none
}

// Moves inside each node that the inside cuts off from the root. Returns none if one was outside.
fn with_pockets_filled(topology: Topology, root: Size, sides: [Side]) -> List<Side>? {
  with_root = Piece.around(topology, root, (_, node) => sides[node] != :inside)
  if not holds_outside(with_root, sides) { return none }
  List.filled_by(sides.size, node => if with_root.has(node) { sides[node] } else { Side.inside })
}

fn holds_outside(piece: Piece, sides: [Side]) -> Bool {
  for node, side in sides {
    if side == :outside and not piece.has(node) { return false }
  }

  true
}

// Returns none if there are more than `limit` routes across. If there are exactly that many, a set
// can have no other links, so whatever a further route could reach is moved inside.
fn within_limit(
  topology: Topology,
  take sides: List<Side>,
  limit: Size,
  edit routes: Routes,
) -> List<Side>? {
  count = try count_across(topology, sides, limit, edit routes)
  if count == limit {
    for node in routes.reached() { sides[node] = :inside }
  }

  sides
}

// Counts the routes from inside to outside that share no link, since a set needs a link from each.
fn count_across(topology: Topology, sides: [Side], limit: Size, edit routes: Routes) -> Size? {
  var inside = List<Size>()
  for node, side in sides {
    if side == :inside { inside.push(node) }
  }

  routes.count(topology, inside, limit, node => sides[node] == :outside)
}
