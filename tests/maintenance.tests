// The breaking sets while some parts are out. caller.tests has the refusals' wording.

import odds { Network, Part }
import random
import ./caller { ducted_town }
import ./model { risky_sample, sample }
import ./samples { chosen_in, network_of }

const ends: List<Text> = ["plant", "town"]

test "one window after another can be tried on the same network" {
  network = ducted_town()
  expect network.breaking_part_sets_while_out(ends, 1, [:link(1)])
    == [[:link(0)], [:node("north")], [:risk("duct")]]
  expect network.breaking_part_sets_while_out(ends, 1, [:node("north")])
    == [[:link(1)], [:link(3)], [:risk("duct")]]
  expect network.breaking_part_sets_while_out(ends, 2, [:link(4)]) == [
    [:risk("duct")],
    [:link(0), :link(1)],
    [:link(0), :link(3)],
    [:link(1), :link(2)],
    [:link(1), :node("north")],
    [:link(2), :link(3)],
    [:link(3), :node("north")],
  ]
  expect network.breaking_part_sets_while_out(ends, 0, [:risk("duct")]) == [[]]
  expect network.breaking_part_sets_while_out(ends, 0, [:link(1)]).is_empty()

  expect network.breaking_part_sets_while_out(ends, 2, []) == [
    [:risk("duct")],
    [:link(0), :link(1)],
    [:link(1), :node("north")],
    [:link(2), :link(3)],
    [:link(3), :node("north")],
  ]
  expect network.reliability(ends).connected.lower.to_fixed(5) == "0.90769"
}

fn four_links() -> Network {
  var network = Network()
  for _ in 0..4 { network.add_link("a", "b", 0.9) }
  network
}

test "links keep their numbers, and one that's named twice counts once" {
  out: List<Part> = [:link(2), :link(0), :link(2)]
  expect four_links().breaking_part_sets_while_out(["a", "b"], 2, out) == [[:link(1), :link(3)]]
  expect four_links().breaking_part_sets_while_out(["a", "b"], 1, out).is_empty()
}

test "a risk that's out has struck" {
  var network = four_links()
  network.add_risk("storm", each(0.0, 0.1), links: [0, 1])
  expect network.breaking_part_sets_while_out(["a", "b"], each(2, 4), [:risk("storm")])
    == [[:link(2), :link(3)]]
}

test "a planned link counts as up, unless it's named as out too" {
  var network = Network()
  network.add_link("plant", "town", 0.9)
  network.add_link("plant", "town", 0.0)
  expect network.breaking_part_sets_while_out(ends, 0, [:link(0)]).is_empty()
  expect network.breaking_part_sets_while_out(ends, 1, [:link(0)]) == [[:link(1)]]
  expect network.breaking_part_sets_while_out(ends, 0, [:link(0), :link(1)]) == [[]]
}

test "a set that crossing off would leave with a part to spare isn't listed" {
  // Crossing off would also leave link 3 with north, and links 0, 3 and 4.
  expect ducted_town().breaking_part_sets_while_out(ends, 3, [:link(1)])
    == [[:link(0)], [:node("north")], [:risk("duct")], [:link(2), :link(3)], [:link(2), :link(4)]]
  expect ducted_town().breaking_part_sets_while_out(ends, 3, [:risk("duct")]) == [[]]
}

test "a set that crossing off would leave twice is listed once" {
  // Link 1 is in one set with link 0, and in another with north.
  expect ducted_town().breaking_part_sets_while_out(ends, 1, [:link(0), :node("north")])
    == [[:link(1)], [:link(3)], [:risk("duct")]]
}

test "a window that takes down a chosen node has broken the network already" {
  var network = ducted_town()
  network.set_node("town", 1.0)
  network.add_risk("flood", 0.1, nodes: ["town"])
  out: List<Part> = [each(Part.node("town"), :risk("flood"))]
  expect network.breaking_part_sets_while_out(each(ends, ["town"]), 2, out) == [[]]
  expect network.breaking_part_sets_while_out([], 2, out).is_empty()
}

test "the refusal is for a wrong chosen node, or else for the first wrong part" {
  out: List<Part> = [:link(0), :risk("north"), :link(5)]
  expect ducted_town().breaking_part_sets_while_out(["Town"], 2, out) fails :unknown_node("Town")
  expect ducted_town().breaking_part_sets_while_out(each(ends, []), 0, out) fails :unknown_part(
    :risk("north")
  )
}

// The parts that are out come in any order, and some of them twice.
test "the sets are the model's, in order, for each size" (seed: u64) {
  model = if each(true, false) { risky_sample(seed) } else { sample(seed) }
  (network, chosen) = (network_of(model), chosen_in(model))
  parts = network.parts()
  var rng = random.new(~seed)
  out = List.filled_by(min(rng.between(0, 4), parts.size), _ => Size(rng.below(parts.size)))
  expected = model.breaking_sets_while_out(out).sorted().sorted_by(numbers => numbers.size)
  for max_size in [0, 1, 2, 3, 4, 1 << 40] {
    within = expected.filter(numbers => numbers.size <= max_size)
    expect network.breaking_part_sets_while_out(chosen, max_size, out.map(number => parts[number]))
      == within.map(numbers => numbers.map(number => parts[number]))
  }
}
