// What a node that can fail does to the chance, the ranking and the breaking sets.

import odds { Network, Part }
import ./caller { town }
import ./compare { is_exactly, zero }
import ./part_ranking { expect_ranking }

test "the town's nodes are weighed against its links" {
  var network = town()
  for (name, works) in [("south", 0.9), ("north", 0.5), ("plant", 0.99), ("north", 0.95)] {
    network.set_node(name, works)
  }

  chosen: List<Text> = ["plant", "town"]
  expect is_exactly(network.reliability(chosen).connected, 0.927501597)
  expected: List<(Part, F64)> = [
    (:link(1), 0.025997598),
    (:link(0), 0.025681293),
    (:node("south"), 0.018410733),
    (:link(2), 0.018063243),
    (:node("north"), 0.015051663),
    (:link(3), 0.012316293),
    (:node("plant"), 0.009368703),
    (:link(4), 0.001980693),
  ]
  expect_ranking(network, chosen, expected)
  links = network.rank_links(chosen).links
  expect links.size == 5
  for at, (part, gain) in expected.filter(each => each.0 is :link(_)) {
    expect part == :link(links[at].link) and is_exactly(links[at].gain, gain)
  }

  expect network.breaking_part_sets(chosen, 2) == [
    [:node("plant")],
    [:link(0), :link(1)],
    [:link(0), :node("south")],
    [:link(1), :node("north")],
    [:link(2), :link(3)],
    [:link(2), :node("south")],
    [:link(3), :node("north")],
    [:node("north"), :node("south")],
  ]
}

test "a single chosen node is connected exactly when it's up" {
  var network = Network()
  network.add_node("a")
  network.set_node("a", 0.9)
  network.add_risk("storm", 0.5, nodes: ["a"])
  expect is_exactly(network.reliability(["a"]).connected, 0.45)
  expect_ranking(network, ["a"], [(:risk("storm"), 0.45), (:node("a"), 0.05)])
  expect network.breaking_part_sets(["a"], 3) == [[:node("a")], [:risk("storm")]]

  expect is_exactly(network.reliability([]).connected, 1.0)
  expect_ranking(network, [], [(:node("a"), 0.0), (:risk("storm"), 0.0)])
  expect network.breaking_part_sets([], 3).is_empty()
}

test "a node that never works is the one to mend" {
  var network = Network()
  network.add_link("a", "b", 0.9)
  network.add_link("b", "c", 0.9)
  network.set_node("b", 0.0)
  expect network.reliability(["a", "c"]).connected == zero
  expect_ranking(network, ["a", "c"], [(:node("b"), 0.81), (:link(0), 0.0), (:link(1), 0.0)])
}
