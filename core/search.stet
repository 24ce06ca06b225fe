// Splits the likeliest cases until the budget runs out, and bounds the answer by what's been
// decided.
//
// The budget only says when to stop, and never which case comes next. So a larger budget makes all
// the splits that a smaller one does, which is why it can't loosen the bounds.

import ./agenda { Agenda }
import ./bounds { Odds, surely_broken, surely_connected, unknown, weigh }
import ./chance { Chance }
import ./parts { Part, Parts }
import ./sweep { Branch, Case, Outcome, Sweep, begin }
import ./topology { Topology }
import ./trim { trimmed }

// How many links a case takes up at once. With more, a split can collapse more of them, but equal
// cases take longer to meet.
const batch_size = 6

// A case is named by its position in `Search.cases`.
pub data Split { part: Part, if_up: Branch<Size>, if_down: Branch<Size> }

pub type Search {
  pub readonly parts: Parts,
  pub readonly sweep: Sweep,
  pub readonly whole: Branch<Size>,
  // Each case that has come up, and its split once that's been made.
  pub readonly cases: Map<Case, Split?>,
  // The cases with each number of links left. A case's branches are at lower levels than it is.
  pub readonly levels: List<List<Size>>,
  pub readonly splits: Size,
  agenda: Agenda,
}

pub fn Search.run(topology: Topology, chances: [Chance], chosen: [Size], budget: Size) -> Search {
  claim result.splits <= budget

  var search = Search.start(topology, chances, chosen)
  while search.splits < budget and not search.is_finished() { search.split_next() }
  search
}

pub fn Search.odds(self) -> Odds {
  claim result.is_inside(unknown)

  @odds_of(@whole, @odds_of_cases())
}

// Collapses the network, and makes no splits.
fn Search.start(topology: Topology, chances: [Chance], chosen: [Size]) -> Search {
  var parts = Parts(chances)
  draft = trimmed(topology, chosen, edit parts)
  (sweep, whole) = begin(draft, edit parts, batch_size)
  var search = Search {
    levels: List.filled(sweep.links.size + 1, List<Size>()),
    agenda: Agenda(parts.chance_or_certain(whole.required).up),
    parts,
    sweep,
    whole: Branch { required: none, outcome: :broken },
    cases: Map(),
    splits: 0,
  }

  search.whole = search.record(whole)
  search
}

fn Search.is_finished(self) -> Bool { @splits >= @cases.size }

fn Search.split_next(edit self) {
  claim @splits == old @splits + 1

  case = @agenda.next(@cases, @levels, @parts)
  if_up = @sweep.branch(edit @parts, @cases.key_at(case), true)
  if_down = @sweep.branch(edit @parts, @cases.key_at(case), false)
  part = @cases.key_at(case).links[0].part
  split = Split { part, if_up: @record(if_up), if_down: @record(if_down) }
  @cases.value_at(case) = split
  @splits += 1
}

// Stores a branch's case, unless an equal one is there already.
fn Search.record(edit self, branch: Branch<Case>) -> Branch<Size> {
  Branch {
    required: branch.required,
    outcome: match branch.outcome {
      :connected => :connected
      :broken => :broken
      :depends_on(case) => {
        next = @cases.size
        position = @cases.position_or_insert(case, none)
        if position == next { @levels[@sweep.links_left(case)].push(position) }
        :depends_on(position)
      }
    },
  }
}

// Works up the levels. A case that hasn't been split could go either way.
pub fn Search.odds_of_cases(self) -> List<Odds> {
  claim every odds in result { odds.is_inside(unknown) }

  var odds = List.filled(@cases.size, unknown)
  for level in @levels {
    for case in level {
      Split { part, if_up, if_down } = @cases.value_at(case) else continue
      odds[case] = weigh(@parts.chance(part), @odds_of(if_up, odds), @odds_of(if_down, odds))
    }
  }

  odds
}

pub fn Search.odds_of(self, branch: Branch<Size>, odds_of_cases: [Odds]) -> Odds {
  rest = odds_of_outcome(branch.outcome, odds_of_cases)
  weigh(@parts.chance_or_certain(branch.required), rest, surely_broken)
}

pub fn odds_of_outcome(outcome: Outcome<Size>, odds_of_cases: [Odds]) -> Odds {
  match outcome {
    :connected => surely_connected
    :broken => surely_broken
    :depends_on(case) => odds_of_cases[case]
  }
}
