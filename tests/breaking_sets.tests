import odds { Network }
import ./model { sample }
import ./networks { bridge, chosen_in, grid, network_of }

test "the sets are the model's, in order, for each size" (seed: u64) {
  model = sample(seed)
  expected = model.breaking_sets().sorted().sorted_by(links => links.size)
  for max_size in 0..=model.wires.size {
    found = network_of(model).breaking_sets(chosen_in(model), max_size)
    expect found == expected.filter(links => links.size <= max_size)
  }
}

test "a bridge has two sets of two links, and two of three" {
  expect bridge(0.1).breaking_sets(["s", "t"], 1).is_empty()
  expect bridge(0.1).breaking_sets(["s", "t"], 2) == [[0, 1], [2, 3]]
  expect bridge(0.1).breaking_sets(["s", "t"], 1 << 40) == [[0, 1], [2, 3], [0, 3, 4], [1, 2, 4]]
}

// These are the numbers of ways to cut a square board into two pieces, OEIS A068416.
test "grids match the published counts" {
  (side, count) = each((2, 6), (3, 53), (4, 627))
  square = grid(side, side, 0.1)
  expect square.breaking_sets(square.nodes(), square.link_count()).size == count
}

test "a route that's found first can be undone to make room for two" {
  // The shortest route, s a b t, blocks both of the others.
  var network = Network()
  for route in ["s a b t", "s c d b", "a e f t"] {
    names = route.words().list()
    for at in 1..names.size { network.add_link(names[at - 1], names[at], 0.5) }
  }

  expect network.breaking_sets(["s", "t"], 1).is_empty()
  expect network.breaking_sets(["s", "t"], 2).size == 6
}

test "nodes that are apart already are broken by the empty set alone" {
  var network = bridge(0.1)
  network.add_node("island")
  expect network.breaking_sets(["s", "island"], 3) == [[]]
}

test "a misspelled node is refused" {
  expect bridge(0.1).breaking_sets(["s", "T"], 2) fails :unknown_node("T")
}
