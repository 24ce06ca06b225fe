import odds { Bounds, Network, Ranking }
import ./model { sample }
import ./networks { bridge, chosen_in, grid, network_of }

const zero = Bounds { lower: 0.0, upper: 0.0 }

fn gains_by_link(ranking: Ranking) -> List<Bounds> {
  in_order = ranking.links.sorted_by(each => each.link)
  for number, each in in_order { expect each.link == number }
  in_order.map(each => each.gain)
}

// Tries each budget until the gains are exact.
fn check_each_budget(network: Network, chosen: [Text], truths: [F64], step: Int = 1) {
  var before = gains_by_link(network.rank_links(chosen, 0)), budget = 0
  loop {
    ranking = network.rank_links(chosen, budget)
    expect ranking.links.map(each => (-each.gain.lower, -each.gain.upper, each.link)).is_sorted()
    gains = gains_by_link(ranking)
    expect gains.size == truths.size
    for link, gain in gains {
      expect gain.lower <= gain.upper and gain.lower - 1e-12 <= truths[link] <= gain.upper + 1e-12
      expect gain.lower >= before[link].lower - 1e-12 and gain.upper <= before[link].upper + 1e-12
      if truths[link] == 0.0 { expect gain == zero }
    }

    if gains.all(gain => gain.lower == gain.upper) { return }
    expect budget < 2_000
    before = gains
    budget += step
  }
}

test "the gains hold the model's, and are zero for a link that can't help" (seed: u64) {
  model = sample(seed)
  check_each_budget(network_of(model), chosen_in(model), model.gains())
}

test "in a grid, each gain is what a perfect link beside it would add" {
  network = grid(4, 5, 0.2)
  chosen: List<Text> = each(["0,0", "3,4"], ["1,1", "3,0", "0,4"], network.nodes())
  base = network.reliability(chosen).connected.lower
  truths = List.filled_by(network.link_count(), link => {
    var improved = copy network
    (a, b) = network.ends(link)
    improved.add_link(a, b, 1.0)
    improved.reliability(chosen).connected.lower - base
  })

  check_each_budget(network, chosen, truths, step: 25)
}

test "the weakest link in a chain comes first" {
  var chain = Network()
  chain.add_link("a", "b", 0.75)
  chain.add_link("b", "c", 0.5)
  chain.add_link("b", "spur", 0.1)
  ranked = chain.rank_links(["a", "c"]).links.map(each => (each.link, each.gain.upper))
  expect ranked == [(1, 0.375), (0, 0.125), (2, 0.0)]
}

test "a link that never works can be the one to mend" {
  var network = bridge(0.1)
  planned = network.add_link("s", "t", 0.0)
  best = network.rank_links(["s", "t"]).links[0]
  expect best.link == planned and best.gain.lower.is_near(1.0 - 0.97848, 1e-12)
}

test "a tiny gain keeps its digits" {
  gains = gains_by_link(bridge(1e-20).rank_links(["s", "t"]))
  expect gains[..4].all(gain => (gain.lower / 1e-40).is_near(1.0, 1e-12))
}

test "a misspelled node is refused" {
  expect bridge(0.1).rank_links(["s", "T"]) fails :unknown_node("T")
}

test "chances that multiply to less than a float can hold give gains of zero, and not NaN" {
  var ring = Network()
  for node in 0..6 { ring.add_link("{node}", "{(node + 1) % 6}", 1e-200) }
  expect gains_by_link(ring.rank_links(["0", "2", "4"])).all(gain => gain == zero)
}
