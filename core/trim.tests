fn topology_of(links: [(Size, Size)]) -> Topology {
  var topology = Topology(8)
  for (a, b) in links { topology.add_link(a, b) }
  topology
}

// A triangle of 0, 1 and 2, with a second triangle that hangs from 2, a loop, and an island.
const kite: List<(Size, Size)> = [(0, 1), (1, 2), (2, 0), (2, 3), (3, 4), (4, 2), (1, 1), (6, 7)]

test "only the blocks between chosen nodes are kept" {
  expect links_on_routes(topology_of(kite), [0, 1]) == [0, 1, 2]
  expect links_on_routes(topology_of(kite), [0, 2]) == [0, 1, 2]
  expect links_on_routes(topology_of(kite), [2, 4]) == [3, 4, 5]
  expect links_on_routes(topology_of(kite), [4, 0]) == [0, 1, 2, 3, 4, 5]
}

test "nothing matters if the outcome is already settled" {
  chosen: List<Size> = each([], [2], [0, 1, 6])
  expect links_on_routes(topology_of(kite), chosen).is_empty()
}

fn links_left(ups: [F64], chosen: [Size]) -> Int {
  chances = ups.map(up => Chance.of_working(up))
  var units = Units(chances)
  draft = trimmed(topology_of(kite[..3]), chances, chosen).draft(edit units)
  draft.nodes.sum(node => node.links.size) / 2
}

test "a perfect link makes its detour useless, and so does a dead link on the detour" {
  expect links_left([0.5, 0.5, 0.5], [0, 1]) == 3
  expect links_left([1.0, 0.5, 0.5], [0, 1]) == 0
  expect links_left([0.5, 0.0, 0.5], [0, 1]) == 1
}
