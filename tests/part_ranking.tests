import odds { Bounds, Network, Part, PartRanking, default_budget }
import ./compare { holds_within, is_exactly, rounding, zero }
import ./model { Gain, faint_sample, risky_sample }
import ./networks { diamond, grid, with_failing_nodes }
import ./samples { chosen_in, network_of }

// Checks that each part is listed once and in its place, and returns the gains in the parts' order.
fn gains_by_part(network: Network, ranking: PartRanking) -> List<Bounds> {
  parts = network.parts()
  keys = ranking.parts.map(
    each => (-each.gain.lower, -each.gain.upper, parts.find(each.part) else panic("it's a part"))
  )
  expect keys.is_sorted()
  in_order = keys.sorted_by(key => key.2)
  expect in_order.map(key => key.2) == List.filled_by(parts.size, at => at)
  in_order.map(key => Bounds { lower: -key.0, upper: -key.1 })
}

// Checks the whole of a finished ranking. A gain of zero has to be exact.
pub fn expect_ranking(
  network: Network,
  chosen: [Text],
  expected: [(Part, F64)],
  budget: Size = default_budget,
) {
  ranked = network.rank_parts(chosen, budget).parts
  expect ranked.map(each => each.part) == expected.map(each => each.0)
  for at, each in ranked { expect is_exactly(each.gain, expected[at].1) }
}

test "each part's gain holds the model's at every budget, and is zero if it can't help" (
  seed: u64,
) {
  model = risky_sample(seed)
  (network, chosen) = (network_of(model), chosen_in(model))
  (truths, plain_truths) = (model.gains(), model.without_exposed_perfection().gains())
  chances = model.chances()
  var before = gains_by_part(network, network.rank_parts(chosen, 0))
  for budget in 0..2_000 {
    ranking = network.rank_parts(chosen, budget)
    gains = gains_by_part(network, ranking)
    expect ranking.splits <= budget and gains.size == truths.size
    for part, gain in gains {
      truth = truths[part]
      slack = rounding * min(truth.apart, truth.connected_if_mended)
      expect gain.lower <= gain.upper and holds_within(gain, truth.value, slack)
      expect gain.lower >= before[part].lower - slack
      expect gain.upper <= before[part].upper + max(slack, gain.upper * rounding)
      if chances[part].1 == 0.0 or plain_truths[part].value == 0.0 { expect gain == zero }
    }

    if gains.all(gain => gain.lower == gain.upper) { return }
    before = gains
  }

  panic("a small network's gains are exact by now")
}

// Only a figure that's itself too small for a float may fade to 0.
test "the chances and gains hold the model's, however small a product on the way is" (seed: u64) {
  model = faint_sample(seed +% each(0, 1, 2, 3))
  (network, chosen) = (network_of(model), chosen_in(model))
  (truth, truths) = (model.truth(), model.gains())
  for budget in [0, 1, 3, 2_000] {
    found = network.reliability(chosen, budget)
    expect holds_within(found.connected, truth.connected, faint_slack(truth.connected))
    expect holds_within(found.disconnected, truth.disconnected, faint_slack(truth.disconnected))
    for part, gain in gains_by_part(network, network.rank_parts(chosen, budget)) {
      Gain { value, apart, connected_if_mended } = truths[part]
      expect holds_within(gain, value, faint_slack(min(apart, connected_if_mended)))
    }
  }
}

// Rounding is allowed a share of `scale`, and whatever is near the end of a float's range.
fn faint_slack(scale: F64) -> F64 { rounding * scale + 1e-305 }

test "the ranking of links has just the links, with the same gains" (seed: u64) {
  model = risky_sample(seed)
  (network, chosen) = (network_of(model), chosen_in(model))
  expect network.rank_links(chosen).links.map(each => (Part.link(each.link), each.gain))
    == network.rank_parts(chosen).parts
      .filter(each => each.part is :link(_))
      .map(each => (each.part, each.gain))
}

test "a node or a risk that's certain to fail takes a share of the budget, if it's being ranked" {
  var network = grid(6, 6, 0.1)
  chosen: List<Text> = ["0,0", "5,5"]
  alone = network.rank_links(chosen, 300).links
  network.add_risk("closure", 1.0, links: [network.add_link("0,1", "5,1", 0.5)])
  network.add_link("0,2", "ruin", 0.5)
  network.add_link("ruin", "5,2", 0.5)
  network.set_node("ruin", 0.0)
  expect network.rank_links(chosen, 300).links[..60] == alone
  ranking = network.rank_parts(chosen, 900)
  expect ranking.splits == 900
  expect gains_by_part(network, ranking)[..60]
    == alone.sorted_by(each => each.link).map(each => each.gain)
}

test "a tiny gain for a node keeps its digits" {
  ranked = with_failing_nodes(diamond(0.0), 1e-20).rank_parts(["s", "t"]).parts
  expect ranked[..4].map(each => each.part) == [:node("s"), :node("t"), :node("a"), :node("b")]
  expect ranked[2..4].all(each => (each.gain.lower / 1e-40).is_near(1.0, 1e-12))
}

test "a chance of minus zero is ranked as zero is" {
  var network = with_failing_nodes(diamond(-0.0), 0.5)
  network.set_node_failing("s", -0.0)
  network.add_risk("rumor", -0.0, links: [0], nodes: ["t"])
  for each in network.rank_parts(["s", "t"]).parts[3..] {
    expect "{each.gain.lower} {each.gain.upper}" == "0 0"
  }
}

test "a misspelled node is refused" {
  expect diamond(0.1).rank_parts(["s", "T"]) fails :unknown_node("T")
}
