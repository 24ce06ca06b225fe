import odds { Network }
import random
import ./model { sample }
import ./networks { diamond, grid, tube }
import ./samples { chosen_in, network_of }

test "the sets are the model's, in order, for each size" (seed: u64) {
  model = sample(seed)
  expected = model.breaking_sets().sorted().sorted_by(links => links.size)
  for max_size in 0..=model.wires.size {
    found = network_of(model).breaking_sets(chosen_in(model), max_size)
    expect found == expected.filter(links => links.size <= max_size)
  }
}

// Some of the model's links are replaced by more routes than a set can cut, which leaves just its
// other sets. There are billions of ways to cut some of those routes, so a search whose work
// doesn't follow the number of sets runs out of steps.
test "routes that are too many to cut add no sets, and little work" (seed: u64) {
  model = sample(seed)
  var rng = random.new(~seed), network = Network(), hops = List<(Text, Text)>()
  for node in 0..model.node_count { network.add_node("{node}") }

  // Each of the model's links has its number in the network, unless it's been replaced.
  var numbers = List<Size?>()
  for link, wire in model.wires {
    if rng.chance(0.6) {
      numbers.push(network.add_link("{wire.a}", "{wire.b}", 0.5))
      continue
    }

    numbers.push(none)
    for route in 0..31 {
      stops = ["{wire.a}"] + List.filled_by(3, at => "{link}/{route}/{at}") + ["{wire.b}"]
      for at in 1..stops.size { hops.push((stops[at - 1], stops[at])) }
    }
  }

  rng.shuffle(edit hops)
  for (a, b) in hops { network.add_link(a, b, 0.5) }
  expected = model.breaking_sets()
    .filter(links => links.all(link => numbers[link] is not none))
    .map(links => links.filter_map(link => numbers[link]))
  expect network.breaking_sets(chosen_in(model), 30)
    == expected.sorted().sorted_by(links => links.size)
}

test "a diamond has two sets of two links, and two of three" {
  expect diamond(0.1).breaking_sets(["s", "t"], 1).is_empty()
  expect diamond(0.1).breaking_sets(["s", "t"], 2) == [[0, 1], [2, 3]]
  expect diamond(0.1).breaking_sets(["s", "t"], 1 << 40) == [[0, 1], [2, 3], [0, 3, 4], [1, 2, 4]]
}

// These are the numbers of ways to cut a square board into two pieces, OEIS A068416.
test "grids match the published counts" {
  (side, count) = each((2, 6), (3, 53), (4, 627))
  square = grid(side, side, 0.1)
  expect square.breaking_sets(square.nodes(), square.link_count()).size == count
}

// The model can't reach this size, so the sets with no limit stand in for it. They're found without
// any of the shortcuts that a limit allows.
test "a limit on the size only leaves out the larger sets" (seed: u64) {
  var rng = random.new(seed), network = grid(3, 4, 0.1)
  network.add_node("spur")
  names = network.nodes()
  for _ in 0..rng.between(1, 5) {
    network.add_link(names[rng.below(names.size)], names[rng.below(names.size)], 0.5)
  }

  network.add_link("spur", names[rng.below(12)], 0.5)
  chosen = List.filled_by(rng.between(2, 6), _ => names[rng.below(names.size)])
  all = network.breaking_sets(chosen, network.link_count())
  for max_size in 0..8 {
    expect network.breaking_sets(chosen, max_size) == all.filter(links => links.size <= max_size)
  }
}

test "a route that's found first can be undone to make room for two" {
  // The shortest route, s a b t, blocks both of the others.
  var network = Network()
  for route in ["s a b t", "s c d b", "a e f t"] {
    names = route.words().list()
    for at in 1..names.size { network.add_link(names[at - 1], names[at], 0.5) }
  }

  expect network.breaking_sets(["s", "t"], 1).is_empty()
  expect network.breaking_sets(["s", "t"], 2).size == 6
}

test "a single set is found quickly, behind more routes than a set can cut" {
  var network = Network()
  for route in 0..30 { network.add_link("town", "relay {route}", 0.9) }
  for route in 0..30 { network.add_link("relay {route}", "exchange", 0.9) }
  feeder = network.add_link("exchange", "plant", 0.9)
  expect network.breaking_sets(["plant", "town"], 29) == [[feeder]]
}

test "no one link breaks a long ring, and that's found without going round it for each node" {
  network = tube(1, 100_000)
  expect network.breaking_sets(network.nodes(), 1).is_empty()
}

// A pass for each chosen node would run out of steps. The nodes are listed along the tube, which
// keeps the ones that have been dealt with all on one side of the next.
test "chosen nodes that can't be cut off cost little, however far their spare routes go" {
  (columns, rows, max_size) = each((1, 100_000, 1), (2, 50_000, 2))
  (gap, is_backward) = each((1, false), (1, true), (2, false))
  var chosen = List<Text>()
  for y in 0..rows by gap { chosen.push("0,{y}") }
  if is_backward { chosen.reverse() }
  expect tube(columns, rows).breaking_sets(chosen, max_size).is_empty()
}

test "a set can be as large as the size allows" {
  var network = Network()
  links = List.filled_by(300, _ => network.add_link("s", "t", 0.5))
  expect network.breaking_sets(["s", "t"], 300) == [links]
  expect network.breaking_sets(["s", "t"], 299).is_empty()
}

test "nodes that are apart already are broken by the empty set alone" {
  var network = diamond(0.1)
  network.add_node("island")
  expect network.breaking_sets(["s", "island"], 3) == [[]]
}

test "a misspelled node is refused" {
  expect diamond(0.1).breaking_sets(["s", "T"], 2) fails :unknown_node("T")
}
