test "links are numbered in order, and nodes are added once" {
  var network = Network()
  expect network.add_link("pump", "tank", 0.9) == 0
  expect network.add_link_failing("tap", "tank", 0.25) == 1
  network.add_node("shed")
  network.add_node("pump")
  expect network.nodes() == ["pump", "tank", "tap", "shed"]
  expect network.link_count() == 2 and network.ends(1) == ("tap", "tank")
  expect network.chances[1] == Chance { up: 0.75, down: 0.25 }
}

test "a chance outside 0 to 1 is refused, and adds nothing" {
  var network = Network()
  bad = each(-0.001, 1.001, 99.9, F64.nan(), F64.infinity())
  expect network.add_link("a", "b", bad) fails :not_a_probability(_)
  expect network.add_link_failing("a", "b", bad) fails :not_a_probability(_)
  expect network.nodes().is_empty() and network.link_count() == 0
}

expect "{Problem.not_a_probability(99.9)}" == "a chance has to be from 0 to 1, and 99.9 isn't"
expect "{Problem.unknown_node("T")}" == "the network has no node named \"T\""

// A caller's `match` like this one would stop building if Problem had another case.
test "Problem has just the two cases that older programs know" {
  expect match Problem.unknown_node("T") {
    :not_a_probability(_) => false
    :unknown_node(_) => true
  }
}

test "names are compared exactly" {
  var network = Network()
  names: List<Text> = ["pump", "Pump", " pump", ""]
  for name in names { network.add_node(name) }
  expect network.nodes() == names
}

test "the parts are links, then nodes in the network's order, then risks" {
  var network = Network()
  network.add_link("a", "b", 0.5)
  network.add_risk("storm", 0.25)
  network.set_node("b", 0.5)
  network.add_link("b", "c", 0.75)
  network.set_node_failing("a", 1e-20)
  network.add_risk("a", 0.125)
  network.set_node("b", 1.0)
  expect network.parts() == [:link(0), :link(1), :node("a"), :node("b"), :risk("storm"), :risk("a")]
  expect network.parts().filter_map(part => network.chance(part)?.down)
    == [0.5, 0.25, 1e-20, 0.0, 0.25, 0.125]
  expect network.chance(each(Part.link(2), :node("c"), :node("storm"), :risk("b"))) is none
}

test "a risk covers each thing once, or nothing" {
  var network = Network()
  for name in ["b", "c", "d"] { network.add_link("a", name, 0.5) }
  network.add_risk("flood", 0.1, links: [2, 0, 2], nodes: ["d", "a", "d"])
  network.add_risk("rumor", 0.1)
  expect network.cover("flood") == Cover { links: [0, 2], nodes: ["a", "d"] }
  expect network.cover("rumor") == Cover { links: [], nodes: [] }
  expect network.cover("a") is none
}

test "a bad node or risk is refused, and changes nothing" {
  var network = Network()
  network.add_link("a", "b", 0.5)
  network.set_node("a", 0.25)
  network.add_risk("duct", 0.125, links: [0])
  bad = each(-0.001, 1.5, F64.nan(), F64.infinity())
  expect network.set_node("a", bad) fails :not_a_probability(_)
  expect network.set_node_failing("b", bad) fails :not_a_probability(_)
  expect network.set_node("A", 0.9) fails :unknown_node("A")
  expect network.set_node_failing("A", 0.9) fails :unknown_node("A")
  expect network.add_risk("dig", bad) fails :not_a_probability(_)
  expect network.add_risk("dig", 0.1, links: [0, 1]) fails :unknown_link(1)
  expect network.add_risk("dig", 0.1, links: [-1]) fails :unknown_link(-1)
  expect network.add_risk("dig", 0.1, links: [0], nodes: ["c"]) fails :unknown_node("c")
  expect network.add_risk("duct", 0.1, nodes: ["a"]) fails :repeated_risk("duct")
  expect network.nodes() == ["a", "b"] and network.parts() == [:link(0), :node("a"), :risk("duct")]
  expect network.parts().filter_map(part => network.chance(part)?.down) == [0.5, 0.75, 0.125]
  expect network.cover("duct") == Cover { links: [0], nodes: [] }
}

test "a call that's wrong in several ways is refused for its first wrong argument or item" {
  var network = Network()
  network.add_link("a", "b", 0.5)
  network.add_risk("duct", 0.1)
  expect network.set_node("X", 1.5) fails :unknown_node("X")
  expect network.add_risk("duct", 2.0, links: [7], nodes: ["X"]) fails :repeated_risk("duct")
  expect network.add_risk("dig", 2.0, links: [7], nodes: ["X"]) fails :not_a_probability(_)
  _ = network.add_risk("dig", 2.0, links: [7], nodes: ["X"]) catch Problem(problem) {
    expect problem == :not_a_probability(2.0)
  }

  expect network.add_risk("dig", 0.1, links: [0, 9, 7], nodes: ["X"]) fails :unknown_link(9)
  expect network.add_risk("dig", 0.1, links: [0], nodes: ["a", "Y", "X"]) fails :unknown_node("Y")
  expect network.reliability(["a", "Y", "X"]) fails :unknown_node("Y")
}

expect "{RiskProblem.repeated_risk("duct")}" == "the network already has a risk named \"duct\""
expect "{RiskProblem.unknown_link(2)}" == "the network has no link numbered 2"
