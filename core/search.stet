// Splits the likeliest cases until the budget runs out, and bounds the answer by what's been
// decided.
//
// The budget only says when to stop, and never which case comes next. So a larger budget makes all
// the splits that a smaller one does, which is why it can't loosen the bounds.

import ./bounds { Odds, surely_broken, surely_connected, unknown, weigh }
import ./chance { Chance }
import ./parts { Part, Parts }
import ./sweep { Branch, Case, Outcome, Sweep, begin }
import ./topology { Topology }
import ./trim { trimmed }

// How many links a case takes up at once. With more, a split can collapse more of them, but equal
// cases take longer to meet.
const batch_size = 6

// Each round splits the cases that are at least this likely, next to the likeliest at its start.
const round_ratio = 0.25

// A case is named by its position in `Search.cases`.
pub data Split { part: Part, if_up: Branch<Size>, if_down: Branch<Size> }

pub data Progress {
  // The chance of reaching the case that hasn't been handed on to its branches yet.
  waiting: F64 = 0.0,
  split: Split? = none,
}

pub type Search {
  pub readonly parts: Parts,
  pub readonly sweep: Sweep,
  pub readonly whole: Branch<Size>,
  pub readonly cases: Map<Case, Progress>,
  // The cases with each number of links left. A case's branches are at lower levels than it is.
  pub readonly levels: List<List<Size>>,
  pub readonly splits: Size,
}

pub fn Search.run(topology: Topology, chances: [Chance], chosen: [Size], budget: Size) -> Search {
  claim result.splits <= budget

  var parts = Parts(chances)
  draft = trimmed(topology, chosen, edit parts)
  (sweep, whole) = begin(draft, edit parts, batch_size)
  var search = Search {
    levels: List.filled(sweep.links.size + 1, List<Size>()),
    parts,
    sweep,
    whole: Branch { required: none, outcome: :broken },
    cases: Map(),
    splits: 0,
  }

  search.whole = search.record(whole)
  search.hand_on(search.whole, 1.0)
  while search.splits < min(budget, search.cases.size) {
    search.run_round(search.likeliest_open() * round_ratio, budget)
  }

  search
}

pub fn Search.odds(self) -> Odds {
  claim result.is_inside(unknown)

  @odds_of(@whole, @odds_of_cases())
}

// The greatest chance of reaching a case that hasn't been split.
fn Search.likeliest_open(self) -> F64 {
  var likeliest = 0.0
  for _, progress in @cases {
    if progress.split is none { likeliest = max(likeliest, progress.waiting) }
  }

  likeliest
}

// Goes down the levels, so that a case has all of its chance before it's held against the
// threshold.
fn Search.run_round(edit self, threshold: F64, budget: Size) {
  claim @splits <= max(old @splits, budget)

  for level in reverse 0..@levels.size {
    for at in 0..@levels[level].size {
      case = @levels[level][at]
      waiting = @cases.value_at(case).waiting
      if @cases.value_at(case).split is none and waiting >= threshold {
        if @splits >= budget { return }
        @split(case)
      }

      if waiting == 0.0 { continue }
      Split { part, if_up, if_down } = @cases.value_at(case).split else continue
      @cases.value_at(case).waiting = 0.0
      @hand_on(if_up, waiting * @parts.chance(part).up)
      @hand_on(if_down, waiting * @parts.chance(part).down)
    }
  }
}

fn Search.split(edit self, case: Size) {
  claim @splits == old @splits + 1

  if_up = @sweep.branch(edit @parts, @cases.key_at(case), true)
  if_down = @sweep.branch(edit @parts, @cases.key_at(case), false)
  part = @cases.key_at(case).links[0].part
  split = Split { part, if_up: @record(if_up), if_down: @record(if_down) }
  @cases.value_at(case).split = split
  @splits += 1
}

// Stores a branch's case, unless an equal one is there already.
fn Search.record(edit self, branch: Branch<Case>) -> Branch<Size> {
  Branch {
    required: branch.required,
    outcome: match branch.outcome {
      :connected => :connected
      :broken => :broken
      :depends_on(case) => {
        next = @cases.size
        position = @cases.position_or_insert(case, Progress {})
        if position == next { @levels[@sweep.links_left(case)].push(position) }
        :depends_on(position)
      }
    },
  }
}

fn Search.hand_on(edit self, branch: Branch<Size>, chance: F64) {
  if branch.outcome is :depends_on(case) {
    @cases.value_at(case).waiting += chance * @parts.chance_or_certain(branch.required).up
  }
}

// Works up the levels. A case that hasn't been split could go either way.
pub fn Search.odds_of_cases(self) -> List<Odds> {
  claim every odds in result { odds.is_inside(unknown) }

  var odds = List.filled(@cases.size, unknown)
  for level in @levels {
    for case in level {
      Split { part, if_up, if_down } = @cases.value_at(case).split else continue
      odds[case] = weigh(@parts.chance(part), @odds_of(if_up, odds), @odds_of(if_down, odds))
    }
  }

  odds
}

pub fn Search.odds_of(self, branch: Branch<Size>, odds_of_cases: [Odds]) -> Odds {
  rest = odds_of_outcome(branch.outcome, odds_of_cases)
  weigh(@parts.chance_or_certain(branch.required), rest, surely_broken)
}

pub fn odds_of_outcome(outcome: Outcome<Size>, odds_of_cases: [Odds]) -> Odds {
  match outcome {
    :connected => surely_connected
    :broken => surely_broken
    :depends_on(case) => odds_of_cases[case]
  }
}
