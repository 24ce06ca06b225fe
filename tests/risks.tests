// What a risk does to the chance, the ranking and the breaking sets.

import odds { Network }
import ./compare { is_exactly, zero }
import ./part_ranking { expect_ranking }

fn duct() -> Network {
  var network = Network()
  for _ in 0..2 { network.add_link_failing("a", "b", 0.001) }
  expect is_exactly(network.reliability(["a", "b"]).disconnected, 0.000001)
  network.add_risk("duct", 0.001, links: [0, 1])
  network
}

fn expect_duct_answers(network: Network) {
  chosen: List<Text> = ["a", "b"]
  expect is_exactly(network.reliability(chosen).disconnected, 0.001000999)
  expect_ranking(network, chosen, [
    (:risk("duct"), 0.000999999),
    (:link(0), 0.000000999),
    (:link(1), 0.000000999),
  ])
  expect network.breaking_part_sets(chosen, 2) == [[:risk("duct")], [:link(0), :link(1)]]
  expect network.breaking_sets(chosen, 2) == [[0, 1]]
}

test "two links in one duct are little safer than the duct" { expect_duct_answers(duct()) }

test "overlapping risks take down perfect links" {
  var network = Network()
  for _ in 0..3 { network.add_link("a", "b", 1.0) }
  network.add_risk("east", 0.1, links: [0, 1, 1])
  network.add_risk("west", 0.2, links: [1, 2])
  chosen: List<Text> = ["a", "b"]
  expect is_exactly(network.reliability(chosen).disconnected, 0.02)
  ranked = network.rank_parts(chosen).parts
  expect ranked[..2].all(each => each.part is :risk(_) and is_exactly(each.gain, 0.02))
  expect ranked[2..].map(each => (each.part, each.gain))
    == [(:link(0), zero), (:link(1), zero), (:link(2), zero)]
  expect network.breaking_part_sets(chosen, 3) == [
    [:link(0), :risk("west")],
    [:link(2), :risk("east")],
    [:risk("east"), :risk("west")],
    [:link(0), :link(1), :link(2)],
  ]
}

test "refusals leave the answers as they were" {
  var network = duct()
  expect network.set_node("a", 1.5) fails :not_a_probability(_)
  expect network.set_node("A", 0.9) fails :unknown_node("A")
  expect network.add_risk("dig", F64.nan()) fails :not_a_probability(_)
  expect network.add_risk("dig", 0.1, links: [0, 2]) fails :unknown_link(2)
  expect network.add_risk("dig", 0.1, links: [0], nodes: ["c"]) fails :unknown_node("c")
  expect network.add_risk("duct", 0.1) fails :repeated_risk("duct")
  expect_duct_answers(network)
  network.add_risk("dig", 0.1, links: [0])
  expect network.parts().last() == :risk("dig")
}
