// Checks that common designs get bounds that are close enough to use, at the default budget, though
// they're too large to finish.

import odds { Bounds, Network }
import random
import ../tests/compare { is_inside, is_near, rounding }
import ../tests/networks { from_links, grid, grid_links, with_failing_nodes }
import ./check { check }

const link_failure = 0.001
const node_failure = 0.0001

// Whether both bounds are within 1% of a figure.
fn is_close(bounds: Bounds, figure: F64) -> Bool { is_near(bounds, figure, 0.01) }

fn check_cut_off(what: Str, network: Network, chosen: [Text], figure: F64) {
  found = network.reliability(chosen).disconnected
  check("{what}: {found.lower} to {found.upper} is close to {figure}", is_close(found, figure))
}

// Checks that some links come first in the ranking, in any order, and that each has this gain.
fn check_best_links(what: Str, network: Network, chosen: [Text], links: [Size], gain: F64) {
  ranking = network.rank_links(chosen)
  check(
    "{what}: links {links} matter most, and each gains close to {gain}",
    ranking.links[..links.size].all(each => links.has(each.link) and is_close(each.gain, gain)),
  )
}

// In each pod, every edge switch is linked to every aggregation switch. Each of those is linked to
// its own group of core switches, which it shares with its twins in the other pods.
fn fat_tree_links(pods: Int) -> List<(Text, Text)> {
  var lower = List<(Text, Text)>(), upper = List<(Text, Text)>()
  for pod in 0..pods {
    for i in 0..pods / 2 {
      for j in 0..pods / 2 {
        lower.push(("e{pod}_{i}", "a{pod}_{j}"))
        upper.push(("a{pod}_{i}", "c{i}_{j}"))
      }
    }
  }

  lower + upper
}

fn fat_tree(pods: Int) -> Network { from_links(fat_tree_links(pods), link_failure) }

fn far_edges(pods: Int) -> List<Text> { ["e0_0", "e{pods - 1}_0"] }

fn known_fat_trees() {
  for (pods, figure) in [(10, 2e-15), (12, 2e-18), (14, 2e-21), (16, 2e-24)] {
    check_cut_off("{pods} pods", fat_tree(pods), far_edges(pods), figure)
  }

  best = List.filled_by(8, at => Size(at)) + List.filled_by(8, at => Size(960 + at))
  check("16 pods have 2,048 links", fat_tree_links(16).size == 2_048)
  check_best_links("16 pods", fat_tree(16), far_edges(16), best, 1e-24)

  for pods in [16, 20, 24] {
    network = with_failing_nodes(fat_tree(pods), node_failure)
    check_cut_off("{pods} pods whose switches fail", network, far_edges(pods), 0.00019999)
  }

  for (pods, figure) in [(12, 7.2e-17), (16, 1.28e-22)] {
    network = fat_tree(pods)
    check_cut_off("all of {pods} pods", network, network.nodes(), figure)
  }

  check_cut_off(
    "12 pods in reverse",
    from_links(fat_tree_links(12).reversed(), link_failure),
    far_edges(12),
    2e-18,
  )
  check_cut_off("within one of 12 pods", fat_tree(12), ["e3_1", "e3_4"], 2e-18)

  Bounds { lower, upper } = fat_tree(24).reliability(far_edges(24)).disconnected
  check(
    "24 pods: {lower} to {upper} takes in 2e-36, and is under 1e-20",
    lower * (1.0 - rounding) <= 2e-36 <= upper * (1.0 + rounding) and upper < 1e-20,
  )
}

// The links as they are, in reverse, shuffled, or shuffled and then grouped by one of their ends.
fn in_any_order(edit rng: random.Rng, take links: List<(Text, Text)>) -> List<(Text, Text)> {
  if rng.chance(0.6) {
    links = links.map(((a, b)) => if rng.chance(0.5) { (a, b) } else { (b, a) })
    rng.shuffle(edit links)
    if rng.chance(0.3) { links.sort_by(link => link.0[..]) }
  }

  if rng.chance(0.5) { links.reverse() }
  links
}

fn any_two(edit rng: random.Rng, network: Network, prefix: Str) -> List<Text> {
  var names = network.nodes().filter(name => name.starts_with(prefix))
  rng.shuffle(edit names)
  names[..2]
}

// Nearly all of the chance is that a chosen edge switch fails, or loses all of its own links.
fn fat_trees_of_any_kind() {
  var rng = random.new(1)
  for pods in 4..=16 by 2 {
    stranded = 0.001.powi(pods / 2)
    for round in 0..5 {
      what = "{pods} pods, round {round}"
      network = from_links(in_any_order(edit rng, fat_tree_links(pods)), link_failure)
      chosen = any_two(edit rng, network, if round == 0 { "e{rng.below(pods)}_" } else { "e" })
      check_cut_off("{what}, {chosen}", network, chosen, 2.0 * stranded)
      check_cut_off("{what}, every node", network, network.nodes(), F64(pods * pods / 2) * stranded)

      links = List.filled_by(network.link_count(), link => Size(link))
      own = links.filter(
        link => chosen.has(network.ends(link).0) or chosen.has(network.ends(link).1)
      )
      check_best_links(what, network, chosen, own, stranded)

      failing = with_failing_nodes(network, node_failure)
      figure = 0.00019999 + 2.0 * 0.0011.powi(pods / 2)
      check_cut_off("{what}, with failing switches", failing, chosen, figure)
      if pods > 4 {
        others = any_two(edit rng, network, if round == 0 { "c" } else { "" })
        check_cut_off("{what}, with failing switches, {others}", failing, others, figure)
      }
    }
  }

  chain = fat_tree(2)
  check_cut_off("2 pods need all 4 links", chain, far_edges(2), 0.004)
  check_cut_off(
    "2 pods need all 5 switches too",
    with_failing_nodes(chain, node_failure),
    far_edges(2),
    0.0045,
  )
}

// The model's networks are too small to be swept as a fat tree is. The last bounds here are close
// to the truth, so the earlier ones have to take them in.
fn closing_in_on_a_fat_tree() {
  (network, chosen) = (fat_tree(8), far_edges(8))
  var chance = Bounds { lower: 0.0, upper: 1.0 }
  var gains = List.filled(network.link_count(), chance)
  for budget in [0, 100, 1_000, 1_001, 3_000, 10_000, 100_000] {
    closer = network.reliability(chosen, budget).disconnected
    ranked = network.rank_links(chosen, budget).links
    check(
      "a budget of {budget} loosens no bounds of 8 pods",
      is_inside(closer, chance)
        and ranked.all(each => is_inside(each.gain, gains[each.link], closer.upper * rounding)),
    )
    chance = closer
    for each in ranked { gains[each.link] = each.gain }
  }

  check("the bounds of 8 pods end up close", is_close(chance, 2e-12) and is_close(gains[0], 1e-12))
}

// A ring of cities, half of which have a shortcut to one that's near.
fn backbone(edit rng: random.Rng, cities: Int) -> List<(Text, Text)> {
  var links = List<(Text, Text)>()
  for city in 0..cities {
    links.push(("{city}", "{(city + 1) % cities}"))
    if rng.chance(0.5) {
      links.push(("{city}", "{(city + rng.between(2, 12)) % cities}"))
    }
  }

  links
}

// Each rack has two leaves, which are linked to every spine and to each of the rack's hosts.
fn leaf_and_spine(spines: Int, racks: Int, hosts_per_rack: Int) -> List<(Text, Text)> {
  var links = List<(Text, Text)>()
  for leaf in 0..2 * racks {
    for spine in 0..spines { links.push(("leaf {leaf}", "spine {spine}")) }
    for host in 0..hosts_per_rack { links.push(("leaf {leaf}", "host {leaf / 2}_{host}")) }
  }

  links
}

// An order of nodes that suits one design can ruin another's bounds, and leave them true.
fn other_designs() {
  var rng = random.new(1)
  for round in 0..12 {
    (columns, rows, cities) = (rng.between(10, 28), rng.between(10, 28), rng.between(40, 160))
    (spines, racks, hosts) = (rng.between(4, 8), rng.between(4, 16), rng.below(3) * rng.below(7))
    designs: List<(Text, List<(Text, Text)>, List<Text>)> = [
      ("grid", grid_links(columns, rows), ["0,0", "{columns - 1},{rows - 1}"]),
      ("backbone", backbone(edit rng, cities), ["0", "{rng.between(1, cities - 1)}"]),
      ("leaf and spine", leaf_and_spine(spines, racks, hosts), ["leaf 0", "leaf {racks}"]),
    ]
    for (design, links, pair) in designs {
      var network = from_links(in_any_order(edit rng, links), link_failure)

      // A grid with more nodes that fail needs a larger budget.
      if rng.chance(0.3) and network.nodes().size <= 320 {
        network = with_failing_nodes(network, node_failure)
      }

      for chosen in [pair, network.nodes()] {
        Bounds { lower, upper } = network.reliability(chosen).disconnected
        check(
          "{design} {round}, with {chosen.size} chosen: {lower} is close to {upper}",
          upper <= lower * 1.01,
        )
      }
    }
  }
}

// The unfinished rows of README.md's first table.
fn published_grids() {
  for (side, failure, budget, lower, upper) in [
    (10, 0.1, 100_000, 0.024338, 0.024351),
    (30, 0.1, 100_000, 0.0157, 0.717),
    (30, 0.01, 100_000, 0.000204, 0.000342),
    (30, 0.01, 1_000_000, 0.0002040, 0.0002043),
  ] {
    network = grid(side, side, failure)
    found = network.reliability(["0,0", "{side - 1},{side - 1}"], budget).disconnected
    check(
      "{found.lower} to {found.upper} is hardly wider than {lower} to {upper}",
      found.upper - found.lower <= (upper - lower) * 1.05,
    )
  }
}

fn main() {
  published_grids()
  other_designs()
  fat_trees_of_any_kind()
  known_fat_trees()
  closing_in_on_a_fat_tree()
}
