// Parts that can't affect the outcome.

import odds { Network, Part }
import ./caller { town }
import ./compare { is_exactly, zero }
import ./part_ranking { expect_ranking }

test "a spur's link, node and risk have no effect" {
  var network = town()
  network.add_link("town", "farm", 0.9)
  network.set_node("farm", 0.9)
  network.add_risk("flood", 0.1, links: [5], nodes: ["farm"])
  chosen: List<Text> = ["plant", "town"]
  spur: List<Part> = [:link(5), :node("farm"), :risk("flood")]
  expect is_exactly(network.reliability(chosen).connected, 0.96786)
  ranked = network.rank_parts(chosen, each(0, 100_000)).parts
  expect ranked[5..].map(each => (each.part, each.gain)) == spur.map(part => (part, zero))
  expect network.breaking_part_sets(chosen, 8).all(parts => not parts.any(part => spur.has(part)))
}

test "a loop, and a risk that covers only the loop, have no effect" {
  var network = Network()
  network.add_link("a", "b", 0.9)
  network.add_link("b", "b", 0.5)
  network.add_risk("dig", 0.2, links: [1])
  chosen: List<Text> = ["a", "b"]
  expect is_exactly(network.reliability(chosen, budget: 0).connected, 0.9)
  expect_ranking(
    network,
    chosen,
    [(:link(0), 0.1), (:link(1), 0.0), (:risk("dig"), 0.0)],
    budget: 0,
  )
  expect network.breaking_part_sets(chosen, 3) == [[:link(0)]]
  expect network.breaking_part_sets_while_out(chosen, 1, [:risk("dig")]) == [[:link(0)]]
}

test "a perfect node gains nothing, but is still a breaking set" {
  var network = Network()
  network.add_link("a", "b", 0.9)
  network.add_link("b", "c", 0.9)
  network.set_node("b", 1.0)
  chosen: List<Text> = ["a", "c"]
  expect is_exactly(network.reliability(chosen, budget: 0).connected, 0.81)
  expect_ranking(
    network,
    chosen,
    [(:link(0), 0.09), (:link(1), 0.09), (:node("b"), 0.0)],
    budget: 0,
  )
  expect network.breaking_part_sets(chosen, 1) == [[:link(0)], [:link(1)], [:node("b")]]
}
