test "a count is the same whatever was counted before" {
  // The shortest route, 0 1 2 3, blocks both of the others until it's undone.
  var topology = Topology(8)
  for (a, b) in [(0, 1), (1, 2), (2, 3), (0, 4), (4, 5), (5, 2), (1, 6), (6, 7), (7, 3)] {
    topology.add_link(a, b)
  }

  var routes = Routes(topology)
  for _ in 0..2 {
    expect routes.count(topology, [0], 2, node => node == 3) == 2
    expect routes.reached() == [0]
    expect routes.count(topology, [0], 1, node => node == 3) is none
    expect routes.count(topology, [1], 9, node => node == 2) == 3
    expect routes.count(topology, [4, 6], 9, node => node == 2) == 3
  }
}
