import ../tests/model { Risk, Sample, Wire, risky_sample }
import ./samples { hazards_in, topology_in }

// These networks are so small that the usual turns would leave nearly all to the first tactic.
fn check_each_way(network: Sample) {
  (topology, hazards) = (topology_in(network), hazards_in(network))
  expected = network.breaking_sets()
  if expected == [[]] { return }
  for (head_start, lead) in [(1 << 30, 1), (0, 0), (0, 1), (4, 2), (4, 0)] {
    for max_size in [0, 1, 2, 3, 4, 1 << 40] {
      found =
        candidates(topology, hazards, network.chosen, [], max_size, Turns { head_start, lead })
      expect expected.all(parts => parts.size > max_size or found.has(parts))
    }
  }
}

test "every set is a candidate, by either tactic alone or by both in turns" (seed: u64) {
  check_each_way(risky_sample(seed))
}

// The second risk fails first, for link 0. Once the other has too, it's only needed for link 3.
test "a set is a candidate even if its risk is only needed for a link beyond the border" {
  ends: List<(Size, Size)> = [(1, 0), (1, 0), (1, 2), (2, 0), (2, 0)]
  wires = ends.map(((a, b)) => Wire { a, b, up: 0.5, down: 0.5 })
  covers: List<List<Size>> = [[0, 1], [0, 3]]
  risks = covers.map(links => Risk { links, nodes: [], strikes: 0.5 })
  check_each_way(Sample { node_count: 3, wires, risks, chosen: [0, 1] })
}
