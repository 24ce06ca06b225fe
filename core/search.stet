// Splits the likeliest cases until the budget runs out, and bounds the answer by what's been
// decided.
//
// The budget only says when to stop, and never which case comes next. So a larger budget makes all
// the splits that a smaller one does, which is why it can't loosen the bounds.

part proofs/search

import ./agenda { Agenda }
import ./bounds { Odds, surely_broken, surely_connected, unknown, weigh, weighing_never_loosens }
import ./chance { Chance }
import ./exposure { separate }
import ./hazard { Hazard }
import ./idle { is_idle_part }
import ./units { Unit, Units }
import ./sweep { Branch, Case, Outcome, Pace, Sweep, begin }
import ./threats { outlooks, threats_to }
import ./topology { Topology }
import ./trim { trimmed }

// With larger batches, a split can collapse more links, but equal cases take longer to meet. With
// longer stretches, a network that keeps collapsing needs fewer splits, but each takes longer.
const pace = Pace { batch_size: 5, stretch_size: 96 }

// A case is named by its position in `Search.cases`.
pub data Split { unit: Unit, if_up: Branch<Size>, if_down: Branch<Size> }

pub type Search {
  // The network's parts that trimming kept, by number. The search never sees the others.
  pub readonly kept: List<Size>,
  pub readonly units: Units,
  pub readonly sweep: Sweep,
  pub readonly whole: Branch<Size>,
  // Each case that has come up, and its split once that's been made.
  pub readonly cases: Map<Case, Split?>,
  // The cases with each number of units left. A case's branches are at lower levels than it is.
  pub readonly levels: List<List<Size>>,
  pub readonly splits: Size,
  agenda: Agenda,
}

pub fn Search.run(
  topology: Topology,
  hazards: [Hazard],
  chances: [Chance],
  chosen: [Size],
  budget: Size,
) -> Search {
  claim result.splits <= budget
  claim Sweep.branch.calls.size == 2 * result.splits
  claim every part in result.kept { not is_idle_part(topology, hazards, chances, chosen, part) }

  // The budget only says how many splits to make, and has no say in any of them.
  claim result.splits == budget or result.is_finished()
  claim Search.start(topology, hazards, chances, chosen) returns _
  claim identical(
    Search.start(topology, hazards, chances, chosen).after_splits(result.splits),
    some(result),
  )

  var search = Search.start(topology, hazards, chances, chosen)
  spec start = search
  while search.splits < budget and not search.is_finished() {
    invariant identical(start.after_splits(search.splits), some(search))

    search.split_next()
  }

  search
}

pub fn Search.odds(self) -> Odds {
  claim result.is_inside(unknown)
  claim identical(result, @weighed())

  @odds_of(@whole, @odds_of_cases())
}

// Collapses the network, and makes no splits.
fn Search.start(
  topology: Topology,
  hazards: [Hazard],
  chances: [Chance],
  chosen: [Size],
) -> Search {
  var units = Units(chances)
  kept = trimmed(topology, outlooks(topology, hazards, chances, chosen), chosen)
  threats = threats_to(topology, hazards, chances, chosen, kept.links)
  (draft, exposed) = separate(kept, threats, edit units)
  (sweep, whole) = begin(draft, exposed, edit units, pace)
  var search = Search {
    kept: kept.links + threats.map(threat => threat.number),
    levels: List.filled(sweep.layout.steps.size + 1, List<Size>()),
    agenda: Agenda(units.chance_or_certain(whole.required).up),
    units,
    sweep,
    whole: Branch { required: none, outcome: :broken },
    cases: Map(),
    splits: 0,
  }

  search.whole = search.record(whole)
  search
}

fn Search.is_finished(self) -> Bool { @splits >= @cases.size }

fn Search.split_next(edit self) {
  claim @splits == old @splits + 1
  claim @extends(old self)

  case = @agenda.next(@cases, @levels, @units)
  if_up = @sweep.branch(edit @units, @cases.key_at(case), true)
  if_down = @sweep.branch(edit @units, @cases.key_at(case), false)
  unit = @sweep.unit_to_split(@cases.key_at(case))
  split = Split { unit, if_up: @record(if_up), if_down: @record(if_down) }
  @cases.value_at(case) = split
  @splits += 1
}

// Whether this search has made every split that an earlier one had, and only added to it.
pub spec fn Search.extends(self, earlier: Search) -> Bool {
  @units.extends(earlier.units)
    and @whole == earlier.whole
    and earlier.cases.size <= @cases.size
    and earlier.levels.size == @levels.size
    and (every case in 0..earlier.cases.size {
      earlier.cases.value_at(case) is none or @cases.value_at(case) == earlier.cases.value_at(case)
    })
    and every level in 0..@levels.size {
      earlier.levels[level].is_prefix_of(@levels[level])
        and every at in earlier.levels[level].size..@levels[level].size {
          @levels[level][at] >= earlier.cases.size
        }
    }
}

// Stores a branch's case, unless an equal one is there already.
fn Search.record(edit self, branch: Branch<Case>) -> Branch<Size> {
  claim @extends(old self)

  Branch {
    required: branch.required,
    outcome: match branch.outcome {
      :connected => :connected
      :broken => :broken
      :depends_on(case) => {
        next = @cases.size
        position = @cases.position_or_insert(case, none)
        if position == next { @levels[@sweep.units_left(case)].push(position) }
        :depends_on(position)
      }
    },
  }
}

// Works up the levels. A case that hasn't been split could go either way.
pub fn Search.odds_of_cases(self) -> List<Odds> {
  claim every odds in result { odds.is_inside(unknown) }
  claim identical(result, @odds_so_far(@levels.size, 0))

  var odds = List.filled(@cases.size, unknown)
  for number, level in @levels {
    for at, case in level {
      invariant identical(odds, @odds_so_far(number, at))

      Split { unit, if_up, if_down } = @cases.value_at(case) else continue
      odds[case] = weigh(@units.chance(unit), @odds_of(if_up, odds), @odds_of(if_down, odds))
    }
  }

  odds
}

pub fn Search.odds_of(self, branch: Branch<Size>, odds_of_cases: [Odds]) -> Odds {
  rest = odds_of_outcome(branch.outcome, odds_of_cases)
  weigh(@units.chance_or_certain(branch.required), rest, surely_broken)
}

pub fn odds_of_outcome(outcome: Outcome<Size>, odds_of_cases: [Odds]) -> Odds {
  match outcome {
    :connected => surely_connected
    :broken => surely_broken
    :depends_on(case) => odds_of_cases[case]
  }
}
