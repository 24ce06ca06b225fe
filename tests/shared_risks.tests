// The owner's worked cases for nodes that fail and for shared risks.

import odds { Bounds, Network, Part, default_budget }
import ./caller { town }
import ./compare { is_exactly, zero }
import ./networks { ducted_grid, ring, with_failing_nodes }

// A gain of zero has to be exact.
fn expect_ranking(
  network: Network,
  chosen: [Text],
  expected: [(Part, F64)],
  budget: Size = default_budget,
) {
  ranked = network.rank_parts(chosen, budget).parts
  expect ranked.map(each => each.part) == expected.map(each => each.0)
  for at, each in ranked { expect is_exactly(each.gain, expected[at].1) }
}

fn duct() -> Network {
  var network = Network()
  for _ in 0..2 { network.add_link_failing("a", "b", 0.001) }
  expect is_exactly(network.reliability(["a", "b"]).disconnected, 0.000001)
  network.add_risk("duct", 0.001, links: [0, 1])
  network
}

fn expect_duct_answers(network: Network) {
  chosen: List<Text> = ["a", "b"]
  expect is_exactly(network.reliability(chosen).disconnected, 0.001000999)
  expect_ranking(network, chosen, [
    (:risk("duct"), 0.000999999),
    (:link(0), 0.000000999),
    (:link(1), 0.000000999),
  ])
  expect network.breaking_part_sets(chosen, 2) == [[:risk("duct")], [:link(0), :link(1)]]
  expect network.breaking_sets(chosen, 2) == [[0, 1]]
}

test "two links in one duct are little safer than the duct" { expect_duct_answers(duct()) }

test "a bridge's nodes are weighed against its links" {
  var network = town()
  for (name, works) in [("south", 0.9), ("north", 0.5), ("plant", 0.99), ("north", 0.95)] {
    network.set_node(name, works)
  }

  chosen: List<Text> = ["plant", "town"]
  expect is_exactly(network.reliability(chosen).connected, 0.927501597)
  expected: List<(Part, F64)> = [
    (:link(1), 0.025997598),
    (:link(0), 0.025681293),
    (:node("south"), 0.018410733),
    (:link(2), 0.018063243),
    (:node("north"), 0.015051663),
    (:link(3), 0.012316293),
    (:node("plant"), 0.009368703),
    (:link(4), 0.001980693),
  ]
  expect_ranking(network, chosen, expected)
  links = network.rank_links(chosen).links
  expect links.size == 5
  for at, (part, gain) in expected.filter(each => each.0 is :link(_)) {
    expect part == :link(links[at].link) and is_exactly(links[at].gain, gain)
  }

  expect network.breaking_part_sets(chosen, 2) == [
    [:node("plant")],
    [:link(0), :link(1)],
    [:link(0), :node("south")],
    [:link(1), :node("north")],
    [:link(2), :link(3)],
    [:link(2), :node("south")],
    [:link(3), :node("north")],
    [:node("north"), :node("south")],
  ]
}

test "overlapping risks take down perfect links" {
  var network = Network()
  for _ in 0..3 { network.add_link("a", "b", 1.0) }
  network.add_risk("east", 0.1, links: [0, 1, 1])
  network.add_risk("west", 0.2, links: [1, 2])
  chosen: List<Text> = ["a", "b"]
  expect is_exactly(network.reliability(chosen).disconnected, 0.02)
  ranked = network.rank_parts(chosen).parts
  expect ranked[..2].all(each => each.part is :risk(_) and is_exactly(each.gain, 0.02))
  expect ranked[2..].map(each => (each.part, each.gain))
    == [(:link(0), zero), (:link(1), zero), (:link(2), zero)]
  expect network.breaking_part_sets(chosen, 3) == [
    [:link(0), :risk("west")],
    [:link(2), :risk("east")],
    [:risk("east"), :risk("west")],
    [:link(0), :link(1), :link(2)],
  ]
}

test "a single chosen node is connected exactly when it's up" {
  var network = Network()
  network.add_node("a")
  network.set_node("a", 0.9)
  network.add_risk("storm", 0.5, nodes: ["a"])
  expect is_exactly(network.reliability(["a"]).connected, 0.45)
  expect_ranking(network, ["a"], [(:risk("storm"), 0.45), (:node("a"), 0.05)])
  expect network.breaking_part_sets(["a"], 3) == [[:node("a")], [:risk("storm")]]

  expect is_exactly(network.reliability([]).connected, 1.0)
  expect_ranking(network, [], [(:node("a"), 0.0), (:risk("storm"), 0.0)])
  expect network.breaking_part_sets([], 3).is_empty()
}

test "a node that never works is the one to mend" {
  var network = Network()
  network.add_link("a", "b", 0.9)
  network.add_link("b", "c", 0.9)
  network.set_node("b", 0.0)
  expect network.reliability(["a", "c"]).connected == zero
  expect_ranking(network, ["a", "c"], [(:node("b"), 0.81), (:link(0), 0.0), (:link(1), 0.0)])
}

test "a perfect node gains nothing, but is still a breaking set" {
  var network = Network()
  network.add_link("a", "b", 0.9)
  network.add_link("b", "c", 0.9)
  network.set_node("b", 1.0)
  chosen: List<Text> = ["a", "c"]
  expect is_exactly(network.reliability(chosen, budget: 0).connected, 0.81)
  expect_ranking(
    network,
    chosen,
    [(:link(0), 0.09), (:link(1), 0.09), (:node("b"), 0.0)],
    budget: 0,
  )
  expect network.breaking_part_sets(chosen, 1) == [[:link(0)], [:link(1)], [:node("b")]]
}

test "a loop, and a risk that covers only the loop, have no effect" {
  var network = Network()
  network.add_link("a", "b", 0.9)
  network.add_link("b", "b", 0.5)
  network.add_risk("dig", 0.2, links: [1])
  chosen: List<Text> = ["a", "b"]
  expect is_exactly(network.reliability(chosen, budget: 0).connected, 0.9)
  expect_ranking(
    network,
    chosen,
    [(:link(0), 0.1), (:link(1), 0.0), (:risk("dig"), 0.0)],
    budget: 0,
  )
  expect network.breaking_part_sets(chosen, 3) == [[:link(0)]]
  expect network.breaking_part_sets_while_out(chosen, 1, [:risk("dig")]) == [[:link(0)]]
}

test "a spur's link, node and risk have no effect" {
  var network = town()
  network.add_link("town", "farm", 0.9)
  network.set_node("farm", 0.9)
  network.add_risk("flood", 0.1, links: [5], nodes: ["farm"])
  chosen: List<Text> = ["plant", "town"]
  spur: List<Part> = [:link(5), :node("farm"), :risk("flood")]
  expect is_exactly(network.reliability(chosen).connected, 0.96786)
  ranked = network.rank_parts(chosen, each(0, 100_000)).parts
  expect ranked[5..].map(each => (each.part, each.gain)) == spur.map(part => (part, zero))
  expect network.breaking_part_sets(chosen, 8).all(parts => not parts.any(part => spur.has(part)))
}

test "refusals leave the answers as they were" {
  var network = duct()
  expect network.set_node("a", 1.5) fails :not_a_probability(_)
  expect network.set_node("A", 0.9) fails :unknown_node("A")
  expect network.add_risk("dig", F64.nan()) fails :not_a_probability(_)
  expect network.add_risk("dig", 0.1, links: [0, 2]) fails :unknown_link(2)
  expect network.add_risk("dig", 0.1, links: [0], nodes: ["c"]) fails :unknown_node("c")
  expect network.add_risk("duct", 0.1) fails :repeated_risk("duct")
  expect_duct_answers(network)
  network.add_risk("dig", 0.1, links: [0])
  expect network.parts().last() == :risk("dig")
}

test "the bounds meet on a ring of a thousand nodes that fail" {
  found = with_failing_nodes(ring(1_000, 0.00001), 0.000001).reliability(["0", "500"])
  expect found.is_exact() and found.disconnected.lower.is_near(0.0000320734631, 5e-14)
}

test "a grid of 361 parts gets bounds within 1% of each other" {
  set_time_limit(120s)
  network = ducted_grid(10)
  expect network.parts().size == 361
  chosen: List<Text> = ["0,0", "9,9"]
  Bounds { lower, upper } = network.reliability(chosen).disconnected
  expect lower <= 0.003267165 and 0.003267155 <= upper <= lower * 1.01
  sets = network.breaking_part_sets(chosen, 2)
  expect sets.size == 16
  expect sets.filter(parts => parts.size == 1) == [[:node("0,0")], [:node("9,9")], [:risk("0,0")]]
}

// Hops in a row, from "0". Each hop lists its ducts' first cables, and then their second ones.
fn hops_in_ducts(hops: Int, ducts: Int) -> Network {
  var network = Network()
  for hop in 0..hops {
    cables = List.filled_by(2 * ducts, _ => network.add_link_failing("{hop}", "{hop + 1}", 0.1))
    for duct in 0..ducts {
      network.add_risk("{hop},{duct}", 0.1, links: [cables[duct], cables[duct + ducts]])
    }
  }

  network
}

test "ducts take no splits, even if each got its second cable later" {
  (hops, ducts, truth) = each((1, 2, 0.011881), (1, 20, 5.6044108e-20), (200, 8, 3.9851174e-6))
  found = hops_in_ducts(hops, ducts).reliability(["0", "{hops}"], budget: 0)
  expect found.is_exact() and found.disconnected.lower.is_near(truth, truth * 2e-8)
}
