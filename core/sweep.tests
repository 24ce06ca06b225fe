import ../tests/model { risky_sample, sample }
import ./chance { Chance }
import ./exposure { separate }
import ./samples { hazards_in, topology_in }
import ./threats { outlooks, threats_to }
import ./trim { trimmed }

// Follows both branches of every split to the end.
fn Sweep.reliability(self, edit units: Units, branch: Branch<Case>) -> F64 {
  rest = match branch.outcome {
    :connected => 1.0
    :broken => 0.0
    :depends_on(case) => {
      chance = units.chance(@unit_to_split(case))
      var total = 0.0
      for is_up in [true, false] {
        next = @branch(edit units, case, is_up)
        if next.outcome is :depends_on(smaller) { expect @units_left(smaller) < @units_left(case) }
        total += (if is_up { chance.up } else { chance.down }) * @reliability(edit units, next)
      }

      total
    }
  }

  units.chance_or_certain(branch.required).up * rest
}

test "splitting to the end gives the model's answer, at any pace" (seed: u64) {
  network = if each(false, true) { risky_sample(seed) } else { sample(seed) }
  expected = network.truth().connected
  (topology, hazards) = (topology_in(network), hazards_in(network))
  chances = network.chances().map(((up, down)) => Chance { up, down })
  var units = Units(chances)
  kept = trimmed(topology, outlooks(topology, hazards, chances, network.chosen), network.chosen)
  threats = threats_to(topology, hazards, chances, network.chosen, kept.links)
  (draft, exposed) = separate(kept, threats, edit units)
  for batch_size in [1, 2, 3, 5, 20] {
    for stretch_size in [1, 2, 3, 4, 96] {
      (sweep, whole) = begin(draft, exposed, edit units, Pace { batch_size, stretch_size })
      expect sweep.reliability(edit units, whole).is_near(expected, 1e-12)
    }
  }
}
