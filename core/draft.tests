import ./chance { Chance }

data Collapsed { verdict: Verdict, required: Chance, links_left: Int }

fn collapsed(links: [(Size, Size, F64)], chosen: [Size], pinned: [Size] = []) -> Collapsed {
  var units = Units(links.map(link => Chance.of_working(link.2))), draft = Draft(chosen.size)
  for node in 0..6 { draft.add_node(chosen.has(node)) }
  draft.pin_only(pinned)
  for number, (a, b, _) in links { draft.add_link(edit units, a, b, units.of_part(number)) }
  verdict = draft.collapse(edit units)
  Collapsed {
    verdict,
    required: units.chance_or_certain(draft.required),
    links_left: draft.nodes.sum(node => node.links.size) / 2,
  }
}

fn collapses_to(links: [(Size, Size, F64)], chosen: [Size], up: F64) -> Bool {
  Collapsed { verdict, required, .. } = collapsed(links, chosen)
  verdict == :connected
    and required.up.is_near(up, 1e-15)
    and required.down.is_near(1.0 - up, 1e-15)
}

test "links in series multiply, and links in parallel back each other up" {
  expect collapses_to([(0, 1, 0.9), (1, 2, 0.8)], [0, 2], 0.72)
  expect collapses_to([(0, 1, 0.9), (1, 0, 0.8)], [0, 1], 0.98)
  expect collapses_to([(0, 1, 0.9), (1, 2, 0.8), (0, 2, 0.5)], [0, 2], 0.86)
}

test "loops and dead ends don't count" {
  expect collapses_to([(0, 1, 0.9), (1, 1, 0.5), (1, 2, 0.5), (2, 3, 0.5)], [0, 1], 0.9)
}

test "a ring of chosen nodes survives one failure" {
  ring: List<(Size, Size, F64)> = [(0, 1, 0.9), (1, 2, 0.9), (2, 3, 0.9), (3, 0, 0.9)]
  expect collapses_to(ring, [0, 1, 2, 3], 0.6561 + 4.0 * 0.729 * 0.1)
  expect collapses_to(ring.map(link => (link.0, link.1, 0.0)), [0, 1, 2, 3], 0.0)
}

test "a chosen node with no links breaks the network" {
  expect collapsed([(0, 1, 0.9)], [0, 2]).verdict == :broken
}

test "a link across two routes can't be collapsed" {
  left = collapsed([(0, 1, 0.9), (0, 2, 0.9), (1, 2, 0.9), (1, 3, 0.9), (2, 3, 0.9)], [0, 3])
  expect left.verdict == :undecided and left.links_left == 5
}

test "a pinned node stays" {
  left = collapsed([(0, 1, 0.9), (1, 2, 0.8)], [0, 2], pinned: [0, 1, 2])
  expect left.verdict == :undecided and left.links_left == 2
}
