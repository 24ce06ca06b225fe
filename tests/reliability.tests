import odds { Bounds, Network }
import random
import ./compare { holds, is_inside }
import ./model { Truth, extreme_sample, risky_sample, sample }
import ./networks {
  data_center, diamond, ducted_grid, flimsy_diamond, grid, ring, with_failing_nodes,
}
import ./samples { chosen_in, network_of }

fn share_of(connected: Int, all: Int) -> Truth {
  Truth { connected: F64(connected) / F64(all), disconnected: F64(all - connected) / F64(all) }
}

// Tries every budget that's too small to finish.
fn check_each_budget(network: Network, chosen: [Text], truth: Truth) {
  finished = network.reliability(chosen)
  expect finished.is_exact()
  var before = network.reliability(chosen, 0)
  for budget in 0..=finished.splits {
    now = network.reliability(chosen, budget)
    expect now.splits == budget
    expect holds(now.connected, truth.connected) and holds(now.disconnected, truth.disconnected)
    expect is_inside(now.connected, before.connected)
    expect is_inside(now.disconnected, before.disconnected)
    before = now
  }

  expect before == finished
}

test "the bounds hold the model's answer, and close in on it" (seed: u64) {
  model = sample(seed)
  check_each_budget(network_of(model), chosen_in(model), model.truth())
}

test "the bounds hold the model's answer to 12 digits, however tiny it is" (seed: u64) {
  model = extreme_sample(seed)
  check_each_budget(network_of(model), chosen_in(model), model.truth())
}

test "the bounds hold the model's answer when nodes fail and risks strike" (seed: u64) {
  model = risky_sample(seed)
  check_each_budget(network_of(model), chosen_in(model), model.truth())
}

// This is too large for the model, and longer than a stretch. Each way for the hazards to go leaves
// a network of links alone, which is searched without any.
test "a long network's answer is the average over the ways that its hazards can go" (seed: u64) {
  set_time_limit(120s)
  var rng = random.new(seed), network = grid(2, 40, 0.05), downs = List<List<Size>>()
  (names, links) = (network.nodes(), List.filled_by(network.link_count(), link => Size(link)))
  for risk in 0..3 {
    (node, share) = (names[rng.between(1, names.size - 2)], rng.float().powi(3))
    covered = links.filter(_ => rng.chance(share))
    network.add_risk("{risk}", 0.25, covered, [node])
    downs.push(
      covered + links.filter(link => network.ends(link).0 == node or network.ends(link).1 == node)
    )
  }

  var truth = 0.0
  for struck in 0..8 {
    var plain = Network(), weight = 1.0, down = List<Size>()
    for risk in 0..3 {
      has_struck = ((struck >> risk) & 1) == 1
      weight *= if has_struck { 0.25 } else { 0.75 }
      if has_struck { down.extend(downs[risk]) }
    }

    for link in links {
      (a, b) = network.ends(link)
      plain.add_link_failing(a, b, if down.has(link) { 1.0 } else { 0.05 })
    }

    truth += weight * plain.reliability(["0,0", "1,39"]).connected.lower
  }

  found = network.reliability(["0,0", "1,39"])
  expect found.is_exact() and holds(found.connected, truth)
}

// With even odds, the answer is the share of the combinations of links that are connected. These
// counts are OEIS A001187 and A359993.
test "complete networks and grids match the published counts" {
  var complete = Network()
  for a in 0..6 {
    for b in 0..a { complete.add_link("{a}", "{b}", 0.5) }
  }

  check_each_budget(complete, complete.nodes(), share_of(26_704, 1 << 15))
  square = grid(4, 4, 0.5)
  check_each_budget(square, square.nodes(), share_of(555_195, 1 << 24))
}

// A network like this is its own planar dual: it's crossed from left to right exactly when its
// failed links don't make a wall from top to bottom. So swapping each link's chances of working and
// of failing swaps the answers, which checks searches that are far too large for the model.
fn crossing(rows: Int, failure: F64) -> Network {
  var network = grid(rows - 1, rows, failure)
  for y in 0..rows {
    network.add_link_failing("left", "0,{y}", failure)
    network.add_link_failing("{rows - 2},{y}", "right", failure)
  }

  network
}

test "a self-dual network is crossed exactly half the time at even odds" {
  set_time_limit(120s)
  (rows, budget) = each((3, 100), (5, 10_000), (6, 1_000), (6, 10_000), (8, 10_000))
  found = crossing(rows, 0.5).reliability(["left", "right"], budget)
  expect holds(found.connected, 0.5) and holds(found.disconnected, 0.5)
  expect found.is_exact() == (found.splits < budget)
}

test "a self-dual network is as likely to be crossed as its opposite is to be broken" {
  failure = each(0.25, 1.0 / F64(1 << 40))
  strong = crossing(5, failure).reliability(["left", "right"])
  weak = crossing(5, 1.0 - failure).reliability(["left", "right"])
  expect strong.is_exact() and weak.is_exact()
  expect holds(strong.disconnected, weak.connected.lower)
  expect holds(strong.connected, weak.disconnected.lower)
}

// A slip may only show at a large budget, such as a search that changes its ways above some figure.
test "the bounds of a search that's too large to finish never loosen" {
  set_time_limit(120s)
  network = grid(10, 10, 0.1)
  var before = network.reliability(["0,0", "9,9"], 0)
  for budget in [100, 101, 1_000, 1_001, 1_024, 1_025, 5_000, 5_001, 10_000, 10_001] {
    now = network.reliability(["0,0", "9,9"], budget)
    expect now.splits == budget
    expect is_inside(now.connected, before.connected)
    expect is_inside(now.disconnected, before.disconnected)
    before = now
  }
}

test "a grid of 361 parts gets bounds within 1% of each other" {
  set_time_limit(120s)
  network = ducted_grid(10)
  expect network.parts().size == 361
  Bounds { lower, upper } = network.reliability(["0,0", "9,9"]).disconnected
  expect lower <= 0.003267165 and 0.003267155 <= upper <= lower * 1.01
}

// Once the switches are known to be connected, all the rest collapses. So many hosts are sure to
// connect them, which leaves the chance that no host loses all of its links.
test "a small budget is quickly spent, however much of the network each split could collapse" {
  hosts = List.filled_by(5_000, host => "host {host}")
  found = data_center(3, hosts.size, 0.01).reliability(hosts, 5_000).connected
  expect holds(found, (5_000.0 * (-1e-6).log1p()).exp()) and found.lower > 0.99 * found.upper
}

test "two switches that share many hosts are found to be connected" {
  found = data_center(3, 500, 0.01).reliability(["switch 0", "switch 1"], 10_000)
  expect found.is_exact() and holds(found.connected, 1.0)
}

// Only how the switches are joined matters from one host to the next, so the splits should grow no
// faster than the hosts do.
test "a network that hangs on a few switches is finished, whichever nodes are chosen" (seed: u64) {
  var rng = random.new(seed), network = Network()
  var switches = List.filled_by(rng.between(3, 4), switch => "switch {switch}")
  hosts = rng.between(40, 80)
  for host in 0..hosts {
    rng.shuffle(edit switches)
    for switch in switches[..3] { network.add_link("host {host}", switch, 0.9) }
  }

  var names = network.nodes()
  rng.shuffle(edit names)
  for chosen in [names[..], names[..2], switches[..2], switches[..1] + names[..3]] {
    expect network.reliability(chosen, 200 * hosts).splits < 200 * hosts
  }
}

// Each host goes without one switch, and some switches may be gone without far more than others.
fn uneven_data_center(edit rng: random.Rng, hosts: Int) -> Network {
  var spread = List.filled_by(rng.between(1, 12), _ => rng.below(4)), links = List<(Int, Int)>()
  spread.grow_by(rng.between(0, 30), 0)
  for host in 0..hosts {
    without = rng.choice(spread) else panic("there are choices")
    for switch in 0..4 {
      if switch != without { links.push((host, switch)) }
    }
  }

  if rng.chance(0.5) { rng.shuffle(edit links) }
  var network = Network()
  for (host, switch) in links {
    network.add_link("host {host}", "switch {switch}", if rng.chance(0.02) { 0.0 } else { 0.9 })
  }

  network
}

test "hosts on four switches are finished, in any spread and any order of links" (seed: u64) {
  set_time_limit(120s)
  var rng = random.new(seed)
  hosts = rng.between(2, 60)
  network = uneven_data_center(edit rng, hosts)
  var names = network.nodes()
  rng.shuffle(edit names)
  for chosen in [names[..], names[..2], names[..rng.between(2, names.size)]] {
    found = network.reliability(chosen, 200 * hosts)
    expect found.is_exact() and found.splits < 200 * hosts
    expect with_failing_nodes(network, 0.1).reliability(chosen, 400 * hosts).splits < 400 * hosts
  }
}

// This is the hardest spread, since it leaves the most ways for the switches to be joined. A link
// that never works moves all those after it along the search's order.
test "hosts on four switches are finished with some chosen, wherever their links fall" {
  set_time_limit(120s)
  var rng = random.new(each(1, 2)), network = Network()
  dead_links = each(0..6)
  for host in 0..100 {
    var switches = List.filled_by(4, switch => "switch {switch}")
    rng.shuffle(edit switches)
    network.add_link("host {host}", switches[0], if host < dead_links { 0.0 } else { 0.9 })
    for switch in switches[1..3] { network.add_link("host {host}", switch, 0.9) }
  }

  chosen = List.filled_by(25, at => "host {4 * at + 3}")
  expect network.reliability(chosen, 200 * 100).splits < 200 * 100
  expect with_failing_nodes(network, 0.1).reliability(chosen, 400 * 100).splits < 400 * 100
}

test "twenty hosts on four switches are finished in 200 splits for each" {
  var network = Network()
  for host in 0..20 {
    for switch in ["A", "B", if host < 10 { "C" } else { "D" }] {
      network.add_link_failing("h{host}", switch, 0.1)
    }
  }

  found = network.reliability(["h0", "h19"], budget: 4_000)
  expect found.is_exact() and found.disconnected.lower.is_near(0.001999000039, 5e-13)
}

test "a diamond takes one split" {
  found = diamond(0.1).reliability(["s", "t"])
  expect found.splits == 1 and found.is_exact() and holds(found.connected, 0.97848)
}

test "a network of links in series and in parallel takes no splits" {
  found = grid(2, 200, 0.1).reliability(["0,0", "1,0"], budget: 0)
  expect found.is_exact() and 0.9 < found.connected.lower < 1.0
}

test "a ladder takes no splits when its nodes fail, or when a risk covers all of it" {
  var ladder = with_failing_nodes(grid(2, 200, 0.1), 0.1)
  found = ladder.reliability(["0,0", "1,0"], budget: 0)
  expect found.is_exact() and 0.81 * 0.9 < found.connected.lower < 0.81
  ladder.add_risk("storm", 0.5, links: List.filled_by(ladder.link_count(), link => link))
  stormy = ladder.reliability(["0,0", "1,0"], budget: 0)
  expect stormy.is_exact() and holds(stormy.connected, found.connected.lower / 2.0)
}

test "a tree whose nodes fail takes no splits, and needs every part to reach all of its leaves" {
  var tree = Network()
  for node in 1..1_023 { tree.add_link_failing("{(node - 1) / 2}", "{node}", 0.001) }
  leaves = List.filled_by(512, leaf => "{511 + leaf}")
  found = with_failing_nodes(tree, 0.001).reliability(leaves, budget: 0)
  expect found.is_exact() and holds(found.connected, (2_045.0 * (-0.001).log1p()).exp())
}

test "the bounds meet on a ring of a thousand nodes that fail" {
  found = with_failing_nodes(ring(1_000, 0.00001), 0.000001).reliability(["0", "500"])
  expect found.is_exact() and found.disconnected.lower.is_near(0.0000320734631, 5e-14)
}

test "two ducts of two links each take no splits" {
  var network = Network()
  for _ in 0..4 { network.add_link("a", "b", 0.5) }
  network.add_link("b", "c", 0.5)
  network.set_node("b", 0.5)
  for first in [0, 2] {
    network.add_risk("duct {first}", 0.5, links: [first, first + 1])
  }

  found = network.reliability(["a", "c"], budget: 0)
  expect found.is_exact() and holds(found.connected, (1.0 - 0.625 * 0.625) / 4.0)
}

// Hops in a row, from "0". Each hop lists its ducts' first cables, and then their second ones.
fn hops_in_ducts(hops: Int, ducts: Int) -> Network {
  var network = Network()
  for hop in 0..hops {
    cables = List.filled_by(2 * ducts, _ => network.add_link_failing("{hop}", "{hop + 1}", 0.1))
    for duct in 0..ducts {
      network.add_risk("{hop},{duct}", 0.1, links: [cables[duct], cables[duct + ducts]])
    }
  }

  network
}

test "ducts take no splits, even if each got its second cable later" {
  (hops, ducts, truth) = each((1, 2, 0.011881), (1, 20, 5.6044108e-20), (200, 8, 3.9851174e-6))
  found = hops_in_ducts(hops, ducts).reliability(["0", "{hops}"], budget: 0)
  expect found.is_exact() and found.disconnected.lower.is_near(truth, truth * 2e-8)
}

// A cable of a hop, and the ducts that it's in.
data Cable { hop: Int, failure: F64, ducts: List<Size> }

// Draws a cable, or a duct around some smaller bundles, and returns the chance that it's all down.
fn draw_bundle(
  edit rng: random.Rng,
  cable: Cable,
  edit cables: List<Cable>,
  edit ducts: List<F64>,
) -> F64 {
  failure = rng.float()
  if cable.ducts.size == 3 or rng.chance(0.25) {
    cables.push(Cable { ..cable, failure })
    return failure
  }

  inner = Cable { ..cable, ducts: cable.ducts + [ducts.size] }
  var all_down = 1.0
  ducts.push(failure)
  for _ in 0..rng.between(1, 4) {
    all_down *= draw_bundle(edit rng, inner, edit cables, edit ducts)
  }

  failure + (1.0 - failure) * all_down
}

test "cables in ducts, or in ducts within ducts, take no splits in any order" (seed: u64) {
  var rng = random.new(seed), cables = List<Cable>(), ducts = List<F64>(), connected = 1.0
  hops = rng.between(1, 4)
  for hop in 0..hops {
    var all_down = 1.0
    for _ in 0..rng.between(1, 5) {
      all_down *= draw_bundle(
        edit rng,
        Cable { hop, failure: 0.0, ducts: [] },
        edit cables,
        edit ducts,
      )
    }

    connected *= 1.0 - all_down
  }

  var network = Network(), covers = List.filled(ducts.size, List<Size>())
  rng.shuffle(edit cables)
  for Cable { hop, failure, ducts: around } in cables {
    (a, b) = if rng.chance(0.5) { (hop, hop + 1) } else { (hop + 1, hop) }
    link = network.add_link_failing("{a}", "{b}", failure)
    for duct in around { covers[duct].push(link) }
  }

  var shuffled = List.filled_by(ducts.size, duct => duct)
  rng.shuffle(edit shuffled)
  for duct in shuffled { network.add_risk("{duct}", ducts[duct], covers[duct]) }
  for name in network.nodes().filter(_ => rng.chance(0.3)) {
    network.set_node(name, 0.5)
    connected /= 2.0
  }

  found = network.reliability(if rng.chance(0.5) { network.nodes() } else { ["0", "{hops}"] }, 0)
  expect found.is_exact() and found.connected.lower.is_near(connected, 1e-12)
}

// Of the 16 ways for a, b and the two ends to be up or down, three leave the ends connected.
test "where the links are perfect, only the nodes are split on" {
  found = with_failing_nodes(diamond(0.0), 0.5).reliability(["s", "t"])
  expect found.is_exact() and holds(found.connected, 3.0 / 16.0) and found.splits <= 3
}

test "a tiny chance keeps its digits, on either side" {
  expect (diamond(1e-20).reliability(["s", "t"]).disconnected.upper / 2e-40).is_near(1.0, 1e-12)
  flimsy = flimsy_diamond(1e-20)
  expect (flimsy.reliability(["s", "t"]).connected.lower / 2e-40).is_near(1.0, 1e-12)
}

test "an answer isn't exact until the bounds on the tiny side have met too" {
  dependable = grid(5, 5, 1e-20).reliability(["0,0", "4,4"], 100)
  expect dependable.connected.lower == dependable.connected.upper and not dependable.is_exact()
  poor = grid(5, 5, 1.0 - 1e-12).reliability(["0,0", "4,4"], 100)
  expect poor.disconnected.lower == poor.disconnected.upper and not poor.is_exact()
}

test "a very dependable ring of four chosen nodes is broken by any of its six pairs of links" {
  square = grid(2, 2, 1e-20)
  found = square.reliability(square.nodes())
  expect found.is_exact() and holds(found.disconnected, 6e-40)
}

test "the search finishes even if the chances are too small for a float" {
  found = grid(3, 400, 0.9).reliability(["0,0", "2,399"])
  expect found.is_exact() and found.connected.upper < 1e-300
}

test "fewer than two chosen nodes are always connected" {
  chosen: List<Text> = each([], ["s"], ["s", "s"])
  expect diamond(1.0).reliability(chosen, 0).connected == Bounds { lower: 1.0, upper: 1.0 }
}

test "a misspelled node is refused" {
  expect diamond(0.1).reliability(["s", "T"]) fails :unknown_node("T")
}
