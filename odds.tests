test "links are numbered in order, and nodes are added once" {
  var network = Network()
  expect network.add_link("pump", "tank", 0.9) == 0
  expect network.add_link_failing("tap", "tank", 0.25) == 1
  network.add_node("shed")
  network.add_node("pump")
  expect network.nodes() == ["pump", "tank", "tap", "shed"]
  expect network.link_count() == 2 and network.ends(1) == ("tap", "tank")
  expect network.chances[1] == Chance { up: 0.75, down: 0.25 }
}

test "a chance outside 0 to 1 is refused, and adds nothing" {
  var network = Network()
  bad = each(-0.001, 1.001, 99.9, F64.nan(), F64.infinity())
  expect network.add_link("a", "b", bad) fails :not_a_probability(_)
  expect network.add_link_failing("a", "b", bad) fails :not_a_probability(_)
  expect network.nodes().is_empty() and network.link_count() == 0
}

expect "{Problem.not_a_probability(99.9)}" == "a chance has to be from 0 to 1, and 99.9 isn't"
expect "{Problem.unknown_node("T")}" == "the network has no node named \"T\""

test "names are compared exactly" {
  var network = Network()
  names: List<Text> = ["pump", "Pump", " pump", ""]
  for name in names { network.add_node(name) }
  expect network.nodes() == names
}
