// A square of 0, 1, 2 and 3, with a spur from 2 to 4.
fn square() -> Topology {
  var topology = Topology(5)
  for (a, b) in [(0, 1), (1, 2), (2, 3), (3, 0), (2, 4)] { topology.add_link(a, b) }
  topology
}

test "a breaking set has to disconnect the chosen nodes, and have no link to spare" {
  expect check_breaking_set(square(), [], [0, 2], [0, 2])
  expect not check_breaking_set(square(), [], [0, 2], [0, 1])
  expect not check_breaking_set(square(), [], [0, 2], [0, 1, 2])
  expect not check_breaking_set(square(), [], [0, 2], [4])
  expect check_breaking_set(square(), [], [0, 2, 4], [4])
}

test "a hazard counts as one part, whatever it takes down" {
  // These are parts 5, 6 and 7.
  hazards = [Hazard { links: [0, 3] }, Hazard { nodes: [1] }, Hazard { links: [0], nodes: [2] }]
  expect check_breaking_set(square(), hazards, [0, 2], [5])
  expect not check_breaking_set(square(), hazards, [0, 2], [0, 5])
  expect not check_breaking_set(square(), hazards, [0, 2], [6])
  expect check_breaking_set(square(), hazards, [0, 2], [2, 6])
  expect check_breaking_set(square(), hazards, [2], [7])
}
