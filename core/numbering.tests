test "the links are numbered first, and then the hazards" {
  var topology = Topology(3)
  for (a, b) in [(0, 1), (1, 2)] { topology.add_link(a, b) }
  hazards = [Hazard { nodes: [2] }, Hazard { links: [0, 1] }]
  expect part_count(topology, hazards) == 4 and hazard_parts(topology, hazards) == [2, 3]
  expect List.filled_by(4, part => links_under(topology, hazards, part)) == [[0], [1], [1], [0, 1]]
  expect fatal_parts(topology, hazards, [0, 2]) == [false, false, true, false]
}
