test "each chosen node is lined up once, after the root and before the nodes that aren't chosen" {
  lineup = Lineup.of(Topology(6), [3, 5, 0, 3, 1, 5]) else panic("some nodes are chosen")
  expect lineup.root == 3 and lineup.others.sorted() == [0, 1, 5]
  line = [lineup.root] + lineup.others
  for place, node in line {
    for other in 0..6 {
      expect lineup.is_before(other, node) == line[..place].has(other)
    }
  }
}

expect Lineup.of(Topology(6), []) is none
