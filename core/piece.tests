test "a piece has the nodes that it may enter, nearest first" {
  // A square of 0, 1, 2 and 3, with a spur from 2 to 4.
  var topology = Topology(5)
  for (a, b) in [(0, 1), (1, 2), (2, 3), (3, 0), (2, 4)] { topology.add_link(a, b) }
  expect Piece.around(topology, 0, (_, _) => true).nodes == [0, 1, 3, 2, 4]
  expect Piece.around(topology, 0, (link, _) => link != 0).nodes == [0, 3, 2, 1, 4]
  piece = Piece.around(topology, 0, (_, node) => node != 2)
  expect List.filled_by(5, node => piece.has(node)) == [true, true, false, true, false]
}
