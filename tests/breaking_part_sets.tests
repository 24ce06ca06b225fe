import odds { Network, Part }
import ./model { risky_sample }
import ./networks { diamond, diamonds_in_a_row, ducted_grid, grid, tube, with_failing_nodes }
import ./samples { chosen_in, network_of }

test "the sets of parts are the model's, in order, for each size" (seed: u64) {
  model = risky_sample(seed)
  (network, chosen) = (network_of(model), chosen_in(model))
  parts = network.parts()
  expected = model.breaking_sets().sorted().sorted_by(numbers => numbers.size)
  for max_size in [0, 1, 2, 3, 4, 5, 1 << 40] {
    within = expected.filter(numbers => numbers.size <= max_size)
    expect network.breaking_part_sets(chosen, max_size)
      == within.map(numbers => numbers.map(number => parts[number]))
  }

  // The listing of links has every node up and no risk striking.
  expect network.breaking_sets(chosen, parts.size)
    == expected.filter(numbers => numbers.all(number => number < model.wires.size))
}

test "a risk that covers nothing leaves the sets of links, in a network too large for the model" {
  var network = grid(4, 4, 0.1)
  network.add_risk("rumor", 0.1)
  chosen: List<Text> = each(["0,0", "3,3"], ["1,1", "3,0", "2,2"], network.nodes())
  max_size = each(4, 24)
  expect network.breaking_part_sets(chosen, max_size)
    == network.breaking_sets(chosen, max_size).map(links => links.map(link => Part.link(link)))
}

test "a grid of 361 parts has 16 sets of up to two, and three of one" {
  sets = ducted_grid(10).breaking_part_sets(["0,0", "9,9"], 2)
  expect sets.size == 16
  expect sets.filter(parts => parts.size == 1) == [[:node("0,0")], [:node("9,9")], [:risk("0,0")]]
}

test "a few sets are found quickly, behind more routes than a set can cut" {
  var network = Network()
  for route in 0..30 {
    for end in ["town", "east", "west"] { network.add_link(end, "relay {route}", 0.9) }
  }

  for exchange in ["east", "west"] { network.add_link(exchange, "plant", 0.9) }
  chosen: List<Text> = each(["plant", "town"], ["town", "plant"])
  expect with_failing_nodes(network, 0.1).breaking_part_sets(chosen, 29) == [
    [:node("town")],
    [:node("plant")],
    [:link(90), :link(91)],
    [:link(90), :node("west")],
    [:link(91), :node("east")],
    [:node("east"), :node("west")],
  ]
}

// A diamond has four sets of links alone, and five with a or b in them. Each joint is a set too.
test "the sets in one stretch of a network aren't tried with those in the others" {
  network = diamonds_in_a_row(30, 0.9)
  sets = with_failing_nodes(network, 0.1).breaking_part_sets(["0", "30"], 1 << 40)
  expect sets.size == 30 * 9 + 31
}

// Each ring has a route of two links and one of three. A set takes a part from each, or an end.
test "the sets that cut off one chosen node aren't tried with those for the others" {
  var network = Network(), chosen = List<Text>()
  for ring in 0..30 {
    stops: List<Text> = ["hub", "{ring}a", "{ring}", "{ring}b", "{ring}c", "hub"]
    for at in 1..stops.size { network.add_link(stops[at - 1], stops[at], 0.9) }
    chosen.push("{ring}")
  }

  sets = with_failing_nodes(network, 0.1).breaking_part_sets(chosen + ["hub"], 1 << 40)
  expect sets.size == 30 * (3 * 5 + 1) + 1
}

test "chosen nodes that can't be cut off don't take a pass each" {
  var ring = tube(1, 50_000)
  ring.add_risk("duct", 0.1, links: [0, 25_000])
  expect ring.breaking_part_sets(ring.nodes(), 1) == [[:risk("duct")]]
}

test "a misspelled node is refused" {
  expect diamond(0.1).breaking_part_sets(["s", "T"], 2) fails :unknown_node("T")
}
