import ./chance { Chance }
import ./draft { Draft }
import ./parts { Parts }

fn nodes_of(count: Size, links: [(Size, Size)], chosen: [Size]) -> List<Node> {
  var parts = Parts(links.map(_ => Chance.of_working(0.5))), draft = Draft(chosen.size)
  for node in 0..count { draft.add_node(chosen.has(node)) }
  for link, (a, b) in links { draft.add_link(edit parts, a, b, parts.of_link(link)) }
  draft.nodes
}

test "a chain is swept from an end, even if the first chosen node is in the middle" {
  nodes = nodes_of(6, [(1, 0), (0, 2), (2, 3), (3, 4)], [0, 1, 4])
  expect sweep_order(nodes) == [4, 3, 2, 0, 1]
}

test "a grid's frontier is no wider than the grid" {
  var links = List<(Size, Size)>()
  for node in 0..100 {
    if node % 10 < 9 { links.push((node, node + 1)) }
    if node < 90 { links.push((node, node + 10)) }
  }

  nodes = nodes_of(100, links, [0, 99])
  order = sweep_order(nodes)
  expect order.sorted() == List.filled_by(100, node => Size(node))
  expect frontier_total(nodes, order) <= 10 * 100
}

test "a tree's frontier is no wider than the tree is deep" {
  nodes = nodes_of(255, List.filled_by(254, i => (Size(i / 2), Size(i + 1))), [0, 254])
  expect frontier_total(nodes, sweep_order(nodes)) <= 8 * 255
}
