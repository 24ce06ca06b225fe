// Runs networks of a real size through each call, and compares the answers with ones that are
// known.

import graph { UnionFind }
import odds { Bounds, Network, Part }
import random
import ../tests/compare { is_near }
import ../tests/networks { diamonds_in_a_row, ducted_grid, grid, ring, with_failing_nodes }
import ./check { Wrong, check }

// The share of a chance that rounding may cost in networks of this size.
const large_rounding = 1e-9

fn long_ring() {
  network = ring(100_000, 1e-5)
  all_up = (100_000.0 * (-1e-5).log1p()).exp()
  truth = all_up * (1.0 + 100_000.0 * 1e-5 / (1.0 - 1e-5))
  found = network.reliability(network.nodes(), budget: 0)
  check("a ring survives one failure", is_near(found.connected, truth, large_rounding))
  check("no one link breaks a ring", network.breaking_sets(["0", "50000"], 1).is_empty())
}

// Without equal cases meeting, this would take 2^2000 splits.
fn many_diamonds() {
  network = diamonds_in_a_row(2_000, 0.99)
  one = 2.0 * 0.99.powi(2) + 2.0 * 0.99.powi(3) - 5.0 * 0.99.powi(4) + 2.0 * 0.99.powi(5)
  chosen: List<Text> = ["0", "2000"]
  check(
    "diamonds multiply",
    is_near(network.reliability(chosen).connected, one.powi(2_000), large_rounding),
  )
  last = network.rank_links(chosen).links[9_999]
  check("a link across a diamond matters least", last.link % 5 == 4 and last.gain.lower > 0.0)
  check("each diamond has two breaking pairs", network.breaking_sets(chosen, 2).size == 4_000)
}

// This is far too tangled to finish, and tens of thousands of its nodes are on the frontier at
// once.
fn tangle() {
  var network = ring(100_000, 1e-6), rng = random.new(1)
  for _ in 0..100_000 {
    network.add_link_failing("{rng.below(100_000)}", "{rng.below(100_000)}", 1e-6)
  }

  spur = network.add_link("7", "spur", 0.5)
  chosen: List<Text> = ["0", "500"]
  rough = network.reliability(chosen, budget: 1_000).connected
  found = network.reliability(chosen)
  closer = found.connected
  check("a tangle's bounds close in", rough.lower < closer.lower and closer.upper <= rough.upper)
  check("a tangle's bounds say something", closer.lower > 0.9)
  ranking = network.rank_links(chosen)
  check(
    "the default budget is spent and no more",
    found.splits == 100_000 and ranking.splits == 100_000,
  )
  last = ranking.links[spur]
  check("a spur comes last, with no gain", last.link == spur and last.gain.upper == 0.0)
}

// Its links are those along the rail of a0, then those along the rail of b0, and then the rungs.
fn ladder(rungs: Int) -> Network {
  var network = Network()
  for rail in ["a", "b"] {
    for at in 1..rungs {
      network.add_link_failing("{rail}{at - 1}", "{rail}{at}", 0.01)
    }
  }

  for at in 0..rungs { network.add_link_failing("a{at}", "b{at}", 0.01) }
  network
}

fn timed_pairs(network: Network, chosen: [Text]) -> (Size, Duration) {
  start = Clock.monotonic()
  count = network.breaking_sets(chosen, 2).size
  (count, Clock.monotonic() - start)
}

// A pass over the network for each node would take hundreds of times as long as the corners do.
// Times are only compared with each other, and loosely, so that a slow machine passes too.
fn few_sets_in_a_mesh() {
  var network = grid(400, 400, 0.1)
  (corner_sets, corner_time) = timed_pairs(network, ["0,0", "399,399"])
  check("a pair cuts off each chosen corner", corner_sets == 2)
  (all_sets, all_time) = timed_pairs(network, network.nodes())
  check("only the corners can be cut off by a pair", all_sets == 4)
  check("choosing every node doesn't take a pass for each", all_time < corner_time * 100)

  network.add_link("spur", "200,200", 0.9)
  (spur_sets, spur_time) = timed_pairs(network, ["spur", "100,100"])
  check("only its own link cuts off a spur", spur_sets == 1)
  check(
    "a mesh behind a single link doesn't take a pass for each node",
    spur_time < corner_time * 100,
  )
}

fn grids_of_parts() {
  network = ducted_grid(10)
  chosen: List<Text> = ["0,0", "9,9"]
  start = Clock.monotonic()
  apart = network.reliability(chosen).disconnected
  check("361 parts get close bounds", apart.lower < 0.003267165 < apart.upper < apart.lower * 1.01)
  ranked = network.rank_parts(chosen).parts
  check(
    "a corner's risk is among the best to mend",
    ranked[..3].any(each => each.part == :risk("0,0")),
  )
  check("16 sets cut off a corner", network.breaking_part_sets(chosen, 2).size == 16)
  check(
    "the bounds, ranking and sets of 361 parts take under 10 seconds",
    Clock.monotonic() - start < 10s,
  )
  check(
    "a 100 × 100 grid of parts has 16 sets too",
    ducted_grid(100).breaking_part_sets(["0,0", "99,99"], 2).size == 16,
  )
}

// Each side has 100 links, and 99 nodes between them.
fn ring_of_failing_nodes() {
  network = with_failing_nodes(ring(200, 0.01), 0.01)
  sides = [0, 100].map(
    start => List.filled_by(100, at => Part.link(start + at))
      + List.filled_by(99, at => Part.node("{start + at + 1}"))
  )
  sets = network.breaking_part_sets(["0", "100"], 2)
  check(
    "a ring of 200 has 39,603 sets, each once",
    sets.size == 39_603 and Set.of(sets).size == 39_603,
  )
  check("each chosen node of a ring is a set", sets[..2] == [[:node("0")], [:node("100")]])
  check(
    "a ring's other sets have one part from each side",
    sets[2..].all(pair => pair.size == 2 and sides.all(side => pair.any(part => side.has(part)))),
  )
}

fn unfinished_grid_of_parts() {
  network = ducted_grid(14)
  found = network.reliability(["0,0", "13,13"])
  Bounds { lower, upper } = found.disconnected
  check("a 14 × 14 grid has 729 parts", network.parts().size == 729)
  check("729 parts take all of the default budget", found.splits == 100_000)
  check(
    "729 parts get the bounds 0.0032625 to 0.0051006, and these are {lower} to {upper}",
    lower.to_fixed(7) == "0.0032625" and upper.to_fixed(7) == "0.0051006",
  )
}

// Each link shares a duct with the one opposite, so the two routes share 50,000 risks.
fn long_ring_in_ducts() {
  var network = with_failing_nodes(ring(100_000, 0.0), 1e-6)
  for link in 0..50_000 {
    network.add_risk("{link}", 1e-6, links: [link, link + 50_000])
  }

  all_up = (50_002.0 * (-1e-6).log1p()).exp()
  route_down = -(49_999.0 * (-1e-6).log1p()).expm1()
  found = network.reliability(["0", "50000"], budget: 0)
  check(
    "routes in the same ducts collapse",
    is_near(found.connected, all_up * (1.0 - route_down.powi(2)), large_rounding),
  )
  check(
    "all the parts of a ring in ducts are ranked",
    network.rank_parts(["0", "50000"]).parts.size == 250_000,
  )
}

// Listing the sets of 100 parts, to cross 99 off each, would never finish.
fn wall_across_a_grid() {
  network = ducted_grid(100)
  chosen: List<Text> = ["0,0", "99,99"]
  wall = List.filled_by(100, y => Part.node("50,{y}"))
  check("a wall cuts a grid", network.breaking_part_sets_while_out(chosen, 2, wall) == [[]])

  // The corners have three. The way through the gap has three nodes, two links and their two risks.
  singles = network.breaking_part_sets_while_out(chosen, 1, wall[..40] + wall[41..])
  check("a gap in a wall is a weak point", singles.size == 3 + 7 and singles.has([:node("50,40")]))
}

// Each link of a ring has a twin, which a risk that's out has taken down.
fn many_parts_out() {
  var network = ring(100_000, 0.1), out = List<Part>()
  for link in 0..100_000 {
    twin = network.add_link("{link}", "{(link + 1) % 100_000}", 0.9)
    network.add_risk("{link}", 0.1, links: [twin])
    out.push(:risk("{link}"))
  }

  check(
    "a ring without its twins survives one failure",
    network.breaking_part_sets_while_out(network.nodes(), 1, out).is_empty(),
  )
  check(
    "a ring without its twins or one of its own links has weak links",
    network.breaking_part_sets_while_out(["1", "3"], 1, out + [:link(0)])
      == [[:link(1)], [:link(2)]],
  )
}

// Lists the sets, and fails if that takes over two seconds.
fn quick_sets(
  network: Network,
  chosen: [Text],
  max_size: Size,
  out: [Part] = [],
) -> List<List<Part>> {
  start = Clock.monotonic()
  sets = if out.is_empty() {
    network.breaking_part_sets(chosen, max_size)
  } else {
    network.breaking_part_sets_while_out(chosen, max_size, out)
  }

  took = Clock.monotonic() - start
  if took > 2s { fail Wrong { what: "listing {sets.size} sets took {took}" } }
  sets
}

// Puts the first `count` links under a storm, and lists the single parts that break the network.
fn singles_in_storm(take network: Network, count: Size, out: [Part] = []) -> List<List<Part>> {
  network.add_risk("storm", 0.01, links: List.filled_by(count, link => link))
  quick_sets(network, network.nodes(), 1, out)
}

fn wide_storms() {
  storm: List<Part> = [:risk("storm")]
  (round, square) = (ring(100_000, 0.01), grid(200, 200, 0.1))
  check("a storm breaks a ring", singles_in_storm(round, 100_000) == [storm])
  check("a storm over half of a ring breaks it", singles_in_storm(round, 50_000) == [storm])
  check("a storm breaks a grid", singles_in_storm(square, square.link_count()) == [storm])
  check(
    "a storm or a corner's link breaks a grid, while the corner's other link is out",
    singles_in_storm(square, square.link_count(), [:link(0)]) == [[:link(199)], storm],
  )
}

// Each link that's left on a route between chosen nodes is then a set, so a pass for each won't do.
fn storms_with_many_weak_links() {
  var rest = List<List<Part>>.filled_by(99_999, at => [Part.link(at + 1)])
  rest.push([:risk("storm")])
  for count in [2, 50_000, 100_000] {
    check(
      "with a link of a ring out, each other breaks it, and so does a storm over {count}",
      singles_in_storm(ring(100_000, 0.01), count, [:link(0)]) == rest,
    )
  }

  square = grid(200, 200, 0.1)
  var links = List.filled_by(square.link_count(), link => Size(link)), rng = random.new(1)
  rng.shuffle(edit links)
  out = Set.of(all_but_a_tree(square, links))
  tree: List<List<Part>> =
    links.filter(link => not out.has(link)).sorted().map(link => [Part.link(link)])
  check(
    "with all of a grid out but a tree, each link that's left breaks it, and so does a storm",
    singles_in_storm(square, links.size, out.keys().map(link => Part.link(link)))
      == tree + [[:risk("storm")]],
  )
}

// All but a tree that reaches every node. A storm over these is in the way of most routes, and
// still can't break the network.
fn all_but_a_tree(network: Network, links: [Size]) -> List<Size> {
  var numbers = Map<Text, Size>(), joined = UnionFind()
  for number, name in network.nodes() { numbers[name] = number }
  links.filter(link => {
    (a, b) = network.ends(link)
    not joined.union(numbers[a], numbers[b])
  })
}

// The answers come from the network without its storm, which is listed by another search.
fn storms_of_any_shape() {
  var rng = random.new(1)
  corner: List<Part> = [:link(0), :link(5_000), :link(40_000)]
  cases: List<(Network, List<Part>)> = [
    (ring(100_000, 0.01), []),
    (ladder(30_000), []),
    (grid(200, 200, 0.1), []),
    (grid(200, 200, 0.1), corner),
  ]
  for (plain, out) in cases {
    (chosen, links) = (plain.nodes(), List.filled_by(plain.link_count(), link => Size(link)))
    singles = plain.breaking_part_sets_while_out(chosen, 1, out)
    var shuffled = copy links
    rng.shuffle(edit shuffled)
    for order in [links, shuffled] {
      spare_links = all_but_a_tree(plain, order.filter(link => not out.has(:link(link))))
      for covered in [order[..rng.below(order.size)], order[..order.size / 50], spare_links[..]] {
        var network = copy plain, expected = copy singles
        network.add_risk("storm", 0.01, covered)
        var struck = covered.map(link => Part.link(link))
        struck.extend(out)
        if plain.breaking_part_sets_while_out(chosen, 0, struck) == [[]] {
          expected.push([:risk("storm")])
        }

        check(
          "a storm over {covered.size} of {links.size} links, with {out.size} out",
          quick_sets(network, chosen, 1, out) == expected,
        )
      }
    }
  }
}

fn ladders_of_parts() {
  var long = ladder(100)
  plain = long.breaking_sets(["a0", "b99"], 5).map(links => links.map(link => Part.link(link)))
  long.set_node("a0", 0.999)
  sets = quick_sets(long, ["a0", "b99"], 5)
  check(
    "a chance at a ladder's end adds one set",
    sets.size == 690 and sets[0] == [:node("a0")] and sets[1..] == plain,
  )

  ends: List<Text> = ["a0", "b29"]
  var short = ladder(30)
  short.set_node("a0", 0.999)
  check("30 rungs have 302 sets of up to 7 parts", quick_sets(short, ends, 7).size == 302)
  check("30 rungs have 901 sets in all", quick_sets(short, ends, 31).size == 901)
  check("30 rungs with one out have 314 sets", quick_sets(short, ends, 7, [:link(73)]).size == 314)
  for name in short.nodes() { short.set_node(name, 0.999) }
  check(
    "30 rungs whose nodes all fail have 1,081 sets of up to 6",
    quick_sets(short, ends, 6).size == 1_081,
  )

  var ducted = ladder(30)
  ducted.add_risk("duct", 0.01, links: [14, 43])
  ducted_sets = quick_sets(ducted, ends, 9)
  check(
    "30 rungs with a duct have 396 sets of up to 9",
    ducted_sets.size == 396 and ducted_sets[0] == [:risk("duct")],
  )
}

// The sets of a network with a few hazards, from those of its links alone. It takes each choice of
// hazards to be out, lists the links that would finish the job, and drops any set that holds
// another.
fn sets_from_links(
  plain: Network,
  hazards: [(Part, List<Part>)],
  chosen: [Text],
  max_size: Size,
  out: [Part],
) -> Set<List<Part>> {
  var found = List<List<Part>>()
  for choice in 0..1 << hazards.size {
    var struck = List<Part>(), down = copy out
    for at, (hazard, links) in hazards {
      if ((choice >> at) & 1) == 0 { continue }
      struck.push(hazard)
      down.extend(links)
    }

    for links in plain.breaking_part_sets_while_out(chosen, max_size - struck.size, down) {
      found.push(links + struck)
    }
  }

  Set.of(
    found.filter(
      parts => not found.any(
        fewer => fewer.size < parts.size and fewer.all(part => parts.has(part))
      )
    )
  )
}

// Each has its links in some order, a failing node, two ducts and perhaps a link that's out.
fn ladders_of_any_kind() {
  var rng = random.new(1)
  for round in 0..40 {
    rungs = rng.between(20, 50)
    in_order = ladder(rungs)
    var links = List.filled_by(in_order.link_count(), link => Size(link)), plain = Network()
    if rng.chance(0.5) { rng.shuffle(edit links) }
    for link in links {
      (a, b) = in_order.ends(link)
      plain.add_link_failing(a, b, 0.01)
    }

    var chosen: List<Text> = ["a{rng.below(3)}", "b{rungs - 1 - rng.below(3)}"]
    if rng.chance(0.3) { chosen.push("a{rng.below(rungs)}") }
    rng.shuffle(edit chosen)

    var network = copy plain, hazards = List<(Part, List<Part>)>()
    node = "b{rng.below(rungs - 3)}"
    network.set_node(node, 0.999)
    at_node = links.filter(link => plain.ends(link).0 == node or plain.ends(link).1 == node)
    hazards.push((:node(node), at_node.map(link => Part.link(link))))
    for name in ["east", "west"] {
      covered = List.filled_by(rng.between(1, 3), _ => Size(rng.below(links.size)))
      network.add_risk(name, 0.01, covered)
      hazards.push((:risk(name), covered.map(link => Part.link(link))))
    }

    out = List.filled_by(rng.below(2), _ => Part.link(rng.below(links.size)))
    max_size = rng.between(4, 12)
    sets = quick_sets(network, chosen, max_size, out)
    check(
      "ladder {round} has {sets.size} sets of up to {max_size} parts",
      Set.of(sets) == sets_from_links(plain, hazards, chosen, max_size, out),
    )
  }
}

fn main() {
  ladders_of_any_kind()
  ladders_of_parts()
  storms_of_any_shape()
  wide_storms()
  storms_with_many_weak_links()
  grids_of_parts()
  unfinished_grid_of_parts()
  ring_of_failing_nodes()
  wall_across_a_grid()
  many_parts_out()
  long_ring_in_ducts()
  few_sets_in_a_mesh()
  long_ring()
  many_diamonds()
  tangle()
}
