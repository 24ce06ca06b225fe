import ../tests/model { sample }
import ./chance { Chance }
import ./topology { Topology }
import ./trim { trimmed }

// Follows both branches of every split to the end.
fn Sweep.reliability(self, edit parts: Parts, branch: Branch<Case>) -> F64 {
  rest = match branch.outcome {
    :connected => 1.0
    :broken => 0.0
    :depends_on(case) => {
      chance = parts.chance(@part_to_split(case))
      var total = 0.0
      for is_up in [true, false] {
        next = @branch(edit parts, case, is_up)
        if next.outcome is :depends_on(smaller) { expect @links_left(smaller) < @links_left(case) }
        total += (if is_up { chance.up } else { chance.down }) * @reliability(edit parts, next)
      }

      total
    }
  }

  parts.chance_or_certain(branch.required).up * rest
}

test "splitting to the end gives the model's answer, at any pace" (seed: u64) {
  network = sample(seed)
  expected = network.truth().connected
  var topology = Topology(network.node_count)
  for wire in network.wires { topology.add_link(wire.a, wire.b) }
  chances = network.wires.map(wire => Chance.of_working(wire.up))
  var parts = Parts(chances)
  draft = trimmed(topology, chances, network.chosen).draft(edit parts)
  for batch_size in [1, 2, 3, 5, 20] {
    for stretch_size in [1, 2, 3, 4, 96] {
      (sweep, whole) = begin(draft, edit parts, Pace { batch_size, stretch_size })
      expect sweep.reliability(edit parts, whole).is_near(expected, 1e-12)
    }
  }
}
