import random
import ./chance { Chance }
import ./draft { Draft }
import ./units { Units }

fn nodes_of(count: Size, links: [(Size, Size)], chosen: [Size]) -> List<Node> {
  var units = Units(links.map(_ => Chance.of_working(0.5))), draft = Draft(chosen.size)
  for node in 0..count { draft.add_node(chosen.has(node)) }
  for link, (a, b) in links { draft.add_link(edit units, a, b, units.of_part(link)) }
  draft.nodes
}

test "a chain is swept from an end, even if the first chosen node is in the middle" {
  nodes = nodes_of(6, [(1, 0), (0, 2), (2, 3), (3, 4)], [0, 1, 4])
  expect sweep_order(nodes) == [4, 3, 2, 0, 1]
}

test "a grid's frontier is no wider than the grid" {
  var links = List<(Size, Size)>()
  for node in 0..100 {
    if node % 10 < 9 { links.push((node, node + 1)) }
    if node < 90 { links.push((node, node + 10)) }
  }

  nodes = nodes_of(100, links, [0, 99])
  order = sweep_order(nodes)
  expect order.sorted() == List.filled_by(100, node => Size(node))
  expect measured(nodes, order).frontier_total <= 10 * 100
}

test "a tree's frontier is no wider than the tree is deep" {
  nodes = nodes_of(255, List.filled_by(254, i => (Size(i / 2), Size(i + 1))), [0, 254])
  expect measured(nodes, sweep_order(nodes)).frontier_total <= 8 * 255
}

test "a node is less loose with each link behind it, and not at all once it has none ahead" {
  // Four hosts are linked to each of the hubs 0, 1 and 2.
  nodes = nodes_of(7, List.filled_by(12, link => (Size(link % 3), Size(3 + link / 3))), [])
  hosts_first = measured(nodes, [0, 3, 4, 5, 6, 1, 2])
  expect hosts_first.looseness == 4.0 * 0.5 and hosts_first.frontier_total == 4 + 5 + 4 + 3 + 2
  hubs_first = measured(nodes, [3, 0, 1, 2, 4, 5, 6])
  expect hubs_first.looseness == 3.0 * 0.5 and hubs_first.frontier_total == 3 + 5 + 4 + 3
  expect measured(nodes, [0, 3, 1, 4, 2, 5, 6]).looseness == 0.5 + 0.25 + 0.5
}

test "of branches that are alike, the one that leads to a goal is taken first" {
  nodes = nodes_of(7, [(0, 1), (1, 2), (0, 3), (3, 4), (0, 5), (5, 6)], [])
  expect fewest_loose_ends_first(nodes, 0) == [0, 1, 2, 3, 4, 5, 6]
  expect fewest_loose_ends_first(nodes, 0, [4, 6]) == [0, 3, 4, 5, 6, 1, 2]
}

test "a lone goal is taken as soon as it's reached, though it opens more links" {
  nodes = nodes_of(4, [(0, 1), (0, 2), (2, 3)], [])
  expect fewest_loose_ends_first(nodes, 0, [2]) == [0, 2, 3, 1]
}

// A sweep relies on this for nodes to join its frontier in order.
test "each order takes every node once, and after one of its neighbors" (seed: u64) {
  var rng = random.new(seed), links = List<(Size, Size)>()
  for node in 1..30 {
    for _ in 0..rng.between(1, 3) { links.push((node, rng.below(min(node, rng.between(1, 30))))) }
  }

  (nodes, start) = (nodes_of(30, links, []), Size(rng.below(30)))
  goals = List.filled_by(30, node => Size(node)).filter(node => node != start and rng.chance(0.05))
  for order in [
    breadth_first(nodes, [start]),
    fewest_loose_ends_first(nodes, start),
    fewest_loose_ends_first(nodes, start, goals),
    nearest_to_done_first(nodes, start),
  ] {
    expect order.sorted() == List.filled_by(30, node => Size(node))
    for at in 1..30 {
      expect order[..at].any(earlier => nodes[order[at]].links.has(earlier))
    }
  }
}
