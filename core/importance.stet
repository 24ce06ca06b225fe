// Works out how much perfecting each part would help.
//
// The chance of staying connected is a straight line in any one part's chance of being up. So the
// gain is that line's slope, times the chance that the part is down. One search gives the slopes of
// all the parts, by the chain rule, going back through its splits and then through the collapses.

import ./bounds { Bounds, Odds }
import ./chance { Chance, Probability, either, rounded }
import ./hazard { Hazard }
import ./idle { can_be_ignored }
import ./units { Unit, Units }
import ./search { Search, Split, odds_of_outcome }
import ./sweep { Branch, Sweep }
import ./topology { Topology }

const zero = Bounds.exactly(0.0)

// Returns the gains of the first `count` parts, and the number of splits that it took.
pub fn gains(
  topology: Topology,
  hazards: [Hazard],
  chances: [Chance],
  chosen: [Size],
  count: Size,
  budget: Size,
) -> (List<Bounds>, Size) {
  require count <= chances.size

  claim result.1 <= budget
  claim Sweep.branch.calls.size == 2 * result.1
  claim result.0.size == count
  claim every part, gain in result.0 { is_fitting(gain, topology, hazards, chances, chosen, part) }

  // No search is starved by those before it.
  claim before Search.run(_, _, _, _, share) {
    share >= budget / (chances[..count].count(chance => chance.up == 0.0) + 1)
  }

  // A search leaves out the parts that never work, so each of those needs one of its own, with an
  // even share of the budget.
  var dead_parts = List<Size>(), found = List.filled(count, zero), left = budget
  for part, chance in chances[..count] {
    if chance.up == 0.0 { dead_parts.push(part) }
  }

  for done, part in dead_parts {
    invariant Sweep.branch.calls.size == 2 * (budget - left)

    // What's left still covers an even share for each search to come.
    invariant left >= (dead_parts.size - done + 1) * (budget / (dead_parts.size + 1))

    share = left / (dead_parts.size - done + 1)
    (gain, splits) = dead_gain(topology, hazards, chances, chosen, part, share)
    found[part] = gain
    left -= splits
  }

  search = Search.run(topology, hazards, chances, chosen, left)
  slope = slopes(search)
  for part in search.kept {
    Chance { up, down } = chances[part]
    if part < count and up > 0.0 and down > 0.0 { found[part] = scaled(slope[part], down) }
  }

  (found, budget - left + search.splits)
}

// Any chance will do for the part in its own search, since its slope is the same for all.
fn dead_gain(
  topology: Topology,
  hazards: [Hazard],
  chances: [Chance],
  chosen: [Size],
  part: Size,
  budget: Size,
) -> (Bounds, Size) {
  require part < chances.size and chances[part].up == 0.0

  claim result.1 <= budget and Sweep.branch.calls.size == 2 * result.1
  claim is_fitting(result.0, topology, hazards, chances, chosen, part)

  var revived = copy chances
  revived[part] = Chance.of_working(0.5)
  search = Search.run(topology, hazards, revived, chosen, budget)
  (if search.kept.has(part) { slopes(search)[part] } else { zero }, search.splits)
}

// The bounds are in order, and are zero if the part can't affect the outcome.
spec fn is_fitting(
  gain: Bounds,
  topology: Topology,
  hazards: [Hazard],
  chances: [Chance],
  chosen: [Size],
  part: Size,
) -> Bool {
  gain.lower <= gain.upper
    and (gain.upper == 0.0 or not can_be_ignored(topology, hazards, chances, chosen, part))
}

spec fn are_in_order(all: [Bounds]) -> Bool {
  every bounds in all { bounds.lower <= bounds.upper }
}

// Each unit's slope, by the unit's number. So each part's is at the part's own number.
fn slopes(search: Search) -> List<Bounds> {
  claim are_in_order(result)

  odds = search.odds_of_cases()
  var tally = Tally {
    slopes: List.filled(search.units.chances.size, zero),
    reach: List.filled(search.cases.size, 0.0),
  }

  // The chance of stopping at a case that wasn't split, by how many steps it had taken up.
  var stopped = List.filled(search.sweep.layout.steps.size + 1, 0.0)
  tally.follow(search.whole, 1.0, search.units, odds)
  for level in reverse search.levels {
    for position in level {
      reach = tally.reach[position]
      if search.cases.value_at(position) is some(Split { unit, if_up, if_down }) {
        tally.add(
          unit,
          difference(search.odds_of(if_up, odds), search.odds_of(if_down, odds)),
          reach,
        )
        tally.follow(if_up, reach * search.units.chance(unit).up, search.units, odds)
        tally.follow(if_down, reach * search.units.chance(unit).down, search.units, odds)
      } else {
        case = search.cases.key_at(position)
        for link in case.links { tally.add_doubt(link.unit, reach) }
        stopped[case.taken] += reach
      }
    }
  }

  var stopped_before = 0.0
  for position, step in search.sweep.layout.steps {
    stopped_before += stopped[position]
    tally.add_doubt(step.unit, stopped_before)
  }

  tally.pass_to_parts(search.units)
  tally.slopes
}

// The slopes that have been found so far, and the chance of reaching each case.
type Tally { slopes: List<Bounds>, reach: List<F64> }
  claim are_in_order(@slopes)

fn Tally.add(edit self, unit: Unit, slope: Bounds, weight: F64) {
  require weight >= 0.0
  proved require slope.lower <= slope.upper

  edit total = @slopes[Int(unit)]
  total.lower = rounded(total.lower + slope.lower * weight)
  total.upper = rounded(total.upper + slope.upper * weight)
}

// In a case that wasn't split, an undecided unit could make all the difference, or none.
fn Tally.add_doubt(edit self, unit: Unit, reach: F64) {
  @add(unit, Bounds { lower: 0.0, upper: 1.0 }, reach)
}

// A required unit makes the difference whenever the rest of its branch is connected.
fn Tally.follow(edit self, branch: Branch<Size>, reach: F64, units: Units, odds: [Odds]) {
  proved require every each in odds { each.connected.lower <= each.connected.upper }

  if branch.required is some(unit) {
    @add(unit, odds_of_outcome(branch.outcome, odds).connected, reach)
  }

  if branch.outcome is :depends_on(case) {
    @reach[case] += reach * units.chance_or_certain(branch.required).up
  }
}

// Hands each collapsed unit's slope on to the two that it was made of, starting with the last made.
fn Tally.pass_to_parts(edit self, units: Units) {
  for position in reverse 0..units.made.size {
    slope = @slopes[Int(units.made.value_at(position))]
    match units.made.key_at(position) {
      :both(a, b) => {
        @add(a, slope, units.chance(b).up)
        @add(b, slope, units.chance(a).up)
      }
      :either(a, b) => {
        @add(a, slope, units.chance(b).down)
        @add(b, slope, units.chance(a).down)
      }
      :both_given_either(a, b) => {
        any_up = either(units.chance(a), units.chance(b)).up
        if any_up == 0.0 { continue }  // The branch required one of them, so it's never reached.
        @add(a, slope, (units.chance(b).up / any_up).powi(2))
        @add(b, slope, (units.chance(a).up / any_up).powi(2))
      }
    }
  }
}

// How much likelier it is to be connected with a unit up than down. Either side of the odds would
// do on paper, but the smaller one loses fewer digits in the subtraction. Each bound chooses for
// itself, since in an unfinished search one can be tiny while the other is near 1.
fn difference(if_up: Odds, if_down: Odds) -> Bounds {
  claim result.lower <= result.upper

  by_broken = excess(if_down.broken, if_up.broken)
  by_connected = excess(if_up.connected, if_down.connected)
  for_lower = if if_down.broken.lower <= if_up.connected.lower { by_broken } else { by_connected }
  for_upper = if if_down.broken.upper <= if_up.connected.upper { by_broken } else { by_connected }

  // The two sides round differently, which mustn't put the bounds out of order.
  Bounds { lower: min(for_lower.lower, for_upper.upper), upper: for_upper.upper }
}

// Bounds how much one probability exceeds another, when it's known not to be the smaller.
fn excess(larger: Bounds, smaller: Bounds) -> Bounds {
  Bounds {
    lower: max(larger.lower - smaller.upper, 0.0),
    upper: max(larger.upper - smaller.lower, 0.0),
  }
}

fn scaled(bounds: Bounds, factor: Probability) -> Bounds {
  claim if bounds.lower <= bounds.upper { result.lower <= result.upper }

  Bounds { lower: bounds.lower * factor, upper: bounds.upper * factor }
}
