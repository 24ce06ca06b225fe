import odds { Bounds, Network, Part, Ranking }
import ./compare { holds_within, is_exactly, rounding, zero }
import ./model { Sample, Wire, extreme_sample, sample }
import ./networks { data_center, diamond, flimsy_diamond, grid }
import ./samples { chosen_in, network_of }

fn gains_by_link(ranking: Ranking) -> List<Bounds> {
  in_order = ranking.links.sorted_by(each => each.link)
  for number, each in in_order { expect each.link == number }
  in_order.map(each => each.gain)
}

// A true gain, and how far rounding may take the bounds from it.
data Expected { gain: F64, slack: F64 }

// A gain is the difference of two chances of being apart, and also of two chances of being
// connected. Rounding may only cost a share of the smaller pair.
fn expected_gains(model: Sample) -> List<Expected> {
  model.gains().map(gain => Expected {
    gain: gain.value,
    slack: rounding * min(gain.apart, gain.connected_if_mended),
  })
}

// Tries each budget until the gains are exact.
fn check_each_budget(network: Network, chosen: [Text], truths: [Expected], step: Int = 1) {
  var before = gains_by_link(network.rank_links(chosen, 0)), budget = 0
  loop {
    ranking = network.rank_links(chosen, budget)
    expect ranking.links.map(each => (-each.gain.lower, -each.gain.upper, each.link)).is_sorted()
    gains = gains_by_link(ranking)
    expect gains.size == truths.size
    for link, gain in gains {
      Expected { gain: truth, slack } = truths[link]
      expect gain.lower <= gain.upper and holds_within(gain, truth, slack)
      expect gain.lower >= before[link].lower - slack
      expect gain.upper <= before[link].upper + max(slack, gain.upper * rounding)
      if truth == 0.0 { expect gain == zero }
    }

    expect ranking.splits <= budget
    if gains.all(gain => gain.lower == gain.upper) { return }
    expect budget < 2_000
    before = gains
    budget += step
  }
}

test "the gains hold the model's, and are zero for a link that can't help" (seed: u64) {
  model = sample(seed)
  check_each_budget(network_of(model), chosen_in(model), expected_gains(model))
}

test "the gains hold the model's when links are very dependable or very poor" (seed: u64) {
  model = extreme_sample(seed)
  check_each_budget(network_of(model), chosen_in(model), expected_gains(model))
}

// What a perfect link beside each one would add, for a network that's too large for the model.
fn gains_by_trying(network: Network, chosen: [Text]) -> List<Expected> {
  base = network.reliability(chosen).connected.lower
  List.filled_by(network.link_count(), link => {
    var improved = copy network
    (a, b) = network.ends(link)
    improved.add_link(a, b, 1.0)
    Expected { gain: improved.reliability(chosen).connected.lower - base, slack: 1e-12 }
  })
}

test "in a grid, each gain is what a perfect link beside it would add" {
  network = grid(4, 5, 0.2)
  chosen: List<Text> = each(["0,0", "3,4"], ["1,1", "3,0", "0,4"], network.nodes())
  check_each_budget(network, chosen, gains_by_trying(network, chosen), step: 25)
}

test "each gain is right where a split leaves more than a stretch of links to collapse" {
  network = data_center(3, 36, 0.3)
  hosts = List.filled_by(36, host => "host {host}")
  check_each_budget(network, hosts, gains_by_trying(network, hosts), step: 25)
}

test "the weakest link in a chain comes first" {
  var chain = Network()
  chain.add_link("a", "b", 0.75)
  chain.add_link("b", "c", 0.5)
  chain.add_link("b", "spur", 0.1)
  ranked = chain.rank_links(["a", "c"]).links.map(each => (each.link, each.gain.upper))
  expect ranked == [(1, 0.375), (0, 0.125), (2, 0.0)]
}

test "a link that never works can be the one to mend" {
  var network = diamond(0.1)
  planned = network.add_link("s", "t", 0.0)
  best = network.rank_links(["s", "t"]).links[0]
  expect best.link == planned and best.gain.lower.is_near(1.0 - 0.97848, 1e-12)
}

// A grid that small budgets can't finish, and then a link across it for each of the chances.
fn grid_with_shortcuts(chances: [F64]) -> Network {
  var network = grid(6, 6, 0.1)
  for row, works in chances { network.add_link("0,{row + 1}", "5,{row + 1}", works) }
  network
}

test "each link that never works takes an even share of the budget, and its splits are counted" {
  chosen: List<Text> = ["0,0", "5,5"]
  ranking = grid_with_shortcuts([0.0, 0.0]).rank_links(chosen, 900)
  expect ranking.splits == 900
  gains = gains_by_link(ranking)
  expect gains[..60] == gains_by_link(grid_with_shortcuts([]).rank_links(chosen, 300))

  // A link that works half the time has half as much to gain.
  (link, chances) = each((60, [0.5, 0.0]), (61, [0.0, 0.5]))
  half = gains_by_link(grid_with_shortcuts(chances).rank_links(chosen, 600))[link]
  expect gains[link] == Bounds { lower: 2.0 * half.lower, upper: 2.0 * half.upper }
}

test "what one such link's search doesn't use is shared among those that follow" {
  var network = grid(6, 6, 0.1)
  network.add_link("0,0", "t", 0.9)
  network.add_link("0,0", "t", 0.0)  // This one's search takes no splits, and nor does the last.
  network.add_link("5,5", "t", 0.0)
  expect network.rank_links(["0,0", "t"], 900).splits == 450
}

test "a ranking reports the splits that it made, and not its budget" {
  expect diamond(0.1).rank_links(["s", "t"], 900).splits == 1
  var planned = diamond(0.1)
  planned.add_link("s", "t", 0.0)
  expect planned.rank_links(["s", "t"], 900).splits == 6
}

test "a tiny gain keeps its digits" {
  gains = gains_by_link(diamond(1e-20).rank_links(["s", "t"]))
  expect gains[..4].all(gain => (gain.lower / 1e-40).is_near(1.0, 1e-12))
}

test "a very poor link's gain keeps its digits" {
  gains = gains_by_link(flimsy_diamond(1e-20).rank_links(["s", "t"]))
  expect gains[..4].all(gain => gain.lower == gain.upper and gain.lower.is_near(1e-20, 1e-32))
  expect gains[4].lower == gains[4].upper and gains[4].lower.is_near(2e-40, 2e-52)
}

// At a budget of 12, link 1's lower bound was once 2.2e-16, where its true gain is 1.7e-16.
test "an unfinished search doesn't round a tiny gain's lower bound up past the truth" {
  links: List<(Size, Size, F64)> = [
    (0, 3, 1.0283055885015448e-7),
    (2, 3, 1.800329355404333e-11),
    (0, 2, 1.161444282825077e-22),
    (2, 4, 1.0277463343295972e-16),
    (1, 4, 1.708294933148024e-20),
    (1, 2, 1.7311524375946553e-16),
    (0, 4, 1.9876023106105415e-8),
    (1, 3, 1.7480761283720975e-16),
    (3, 4, 1.1557393474676072e-21),
    (0, 1, 1.2531717832086367e-6),
  ]
  wires = links.map(((a, b, up)) => Wire { a, b, up, down: 1.0 - up })
  model = Sample { node_count: 5, wires, chosen: [3, 1] }
  check_each_budget(network_of(model), chosen_in(model), expected_gains(model))
}

test "a chance of minus zero is ranked as zero is" {
  var chain = Network()
  chain.add_link_failing("a", "b", -0.0)
  chain.add_link_failing("b", "c", 0.0)
  chain.add_link("c", "spur", -0.0)
  chain.add_link("c", "spur", 0.5)
  ranked = chain.rank_links(["a", "c"]).links
  expect ranked.map(each => "{each.link}: {each.gain.lower} {each.gain.upper}")
    == ["0: 0 0", "1: 0 0", "2: 0 0", "3: 0 0"]
}

test "a misspelled node is refused" {
  expect diamond(0.1).rank_links(["s", "T"]) fails :unknown_node("T")
}

test "chances that multiply to less than a float can hold give gains of zero, and not NaN" {
  var ring = Network()
  for node in 0..6 { ring.add_link("{node}", "{(node + 1) % 6}", 1e-200) }
  expect gains_by_link(ring.rank_links(["0", "2", "4"])).all(gain => gain == zero)
}

test "a gain is right even if two links' chances multiply to less than a float can hold" {
  var triangle = Network()
  for (a, b, works) in [("a", "b", 1e-200), ("b", "c", 1e-170), ("c", "a", 1e-171)] {
    triangle.add_link(a, b, works)
  }

  links = triangle.rank_links(triangle.nodes()).links
  expect links.map(each => each.link) == [0, 2, 1]
  for at, truth in [1.1e-170, 1e-170, 1e-171] { expect is_exactly(links[at].gain, truth) }

  expect triangle.rank_parts(triangle.nodes()).parts.map(each => (each.part, each.gain))
    == links.map(each => (Part.link(each.link), each.gain))
}
