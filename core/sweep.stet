// Splits a network on one unit at a time, into the case where it's up and the case where it's down.
//
// Links are taken up in the layout's order, a batch at a time, and a case only describes the ones
// that have been taken up. So a split's cost doesn't depend on the rest of the network, and
// different histories often lead to equal cases, which the search then works out once.
//
// A hazard is split on once, just before the first of its links. If it strikes, the case carries an
// outage, which takes down each of those links as it comes.

import ./draft { Draft }
import ./exposure { Exposed }
import ./frontier { Frontier }
import ./layout { End, Layout, Step }
import ./units { Unit, Units }

// Takes up the steps of a collapsed network, at a pace.
pub type Sweep { pub readonly layout: Layout, pace: Pace }

// The most links that are taken up at once, and the most that are taken up without a split.
pub data Pace { batch_size: Size, stretch_size: Size } where batch_size >= 1 and stretch_size >= 1

// A link between two of a case's own nodes.
pub data Link { a: u32, b: u32, unit: Unit }

// What's left to decide, after some links have been assumed to be up or down.
pub type Case {
  // How many of the sweep's steps have been taken up.
  pub readonly taken: Size,
  // The links that are still undecided. The first is split on, or else the sweep's next step is.
  pub readonly links: List<Link>,
  is_chosen: List<Bool>,
  chosen_count: Size,
  frontier: Frontier,
  outages: List<u32>,
}

pub Case is Equal

pub type Outcome<Rest> = connected | broken | depends_on(Rest)

// The chosen nodes are connected if the required unit is up and the outcome says so too.
pub data Branch<Rest> { required: Unit?, outcome: Outcome<Rest> }

// Collapses a trimmed network. Returns a sweep over what's left, and the whole as a first branch.
pub fn begin(
  take draft: Draft,
  exposed: [Exposed],
  edit units: Units,
  pace: Pace,
) -> (Sweep, Branch<Case>) {
  draft.pin_only(exposed.flat_map(link => [link.a, link.b]))
  decided = collapse(edit draft, edit units)
  start = Draft(draft.chosen_count, draft.required)
  sweep = Sweep { layout: Layout(draft.nodes, exposed, units, pace.batch_size), pace }
  (sweep, decided else sweep.settle(edit units, start, Frontier(), [], 0))
}

// The unit that a case is split on.
pub fn Sweep.unit_to_split(self, case: Case) -> Unit {
  if case.links.first() is some(link) { link.unit } else { @layout.steps[case.taken].unit }
}

// What's left of a case if the unit that it's split on is up, or if it's down.
pub fn Sweep.branch(self, edit units: Units, case: Case, is_up: Bool) -> Branch<Case> {
  claim units.extends(old units)

  // However large the network is, a branch takes up no more than the two ends of the link that's
  // split on, and of a stretch of others.
  claim take_up.calls.size <= 2 * (1 + @pace.stretch_size)

  var draft = Draft(case.chosen_count), frontier = case.frontier, taken = case.taken
  var outages = case.outages
  draft.reserve(case.is_chosen.size + @pace.batch_size)
  for is_chosen in case.is_chosen { draft.add_node(is_chosen) }
  if case.links.first() is some(first) {
    for link in case.links[1..] { draft.add_link(edit units, link.a, link.b, link.unit) }
    if is_up {
      merge(first.a, first.b, edit units, edit draft, edit frontier)
    }
  } else {
    match @layout.steps[taken].kind {
      :link(from, to) => {
        a = take_up(from, edit draft, edit frontier)
        b = take_up(to, edit draft, edit frontier)
        is_out = @layout.outages.pass(edit outages, taken)
        if is_up and not is_out { merge(a, b, edit units, edit draft, edit frontier) }
      }
      :hazard(hazard) => if not is_up { @layout.outages.strike(edit outages, hazard) }
    }

    taken += 1
  }

  @settle(edit units, draft, frontier, outages, taken)
}

// How many units a case has yet to decide. Both of its branches have fewer.
pub fn Sweep.units_left(self, case: Case) -> Size {
  @layout.steps.size - case.taken + case.links.size
}

// Collapses a draft, and takes up more links whenever it runs out, until it's decided or needs a
// split. It also stops at the end of a stretch, or each of many splits could collapse the whole
// rest of the network. Batches and stretches end at fixed places, so that equal cases meet there.
fn Sweep.settle(
  self,
  edit units: Units,
  take draft: Draft,
  take frontier: Frontier,
  take outages: List<u32>,
  taken_before: Size,
) -> Branch<Case> {
  claim take_up.calls.size <= 2 * @pace.stretch_size

  stop = (taken_before + 1).round_up(@pace.stretch_size)
  var taken = taken_before
  loop {
    invariant taken <= stop and take_up.calls.size == 2 * (taken - taken_before)

    draft.pin_only(frontier.runs.map(run => Size(run.node)))
    if collapse(edit draft, edit units) is some(decided) { return decided }
    is_at_hazard = @layout.steps.get(taken) is some(next) and next.kind is :hazard(_)
    if taken == stop or is_at_hazard or draft.nodes.any(node => not node.links.is_empty()) {
      return Branch {
        required: draft.required,
        outcome: :depends_on(case_of(draft, frontier, outages, taken)),
      }
    }

    if taken == @layout.steps.size { panic("a draft with no links left is decided") }
    end = min(@layout.batch_ends[taken], stop)
    while taken < end and @layout.steps[taken] is Step { unit, kind: :link(from, to), is_perfect } {
      invariant taken <= stop and take_up.calls.size == 2 * (taken - taken_before)

      a = take_up(from, edit draft, edit frontier)
      b = take_up(to, edit draft, edit frontier)
      is_out = @layout.outages.pass(edit outages, taken)
      taken += 1
      if is_out { continue }
      if is_perfect {
        merge(a, b, edit units, edit draft, edit frontier)
      } else {
        draft.add_link(edit units, a, b, unit)
      }
    }
  }
}

// Collapses a draft, and returns its branch if that decides it.
fn collapse(edit draft: Draft, edit units: Units) -> Branch<Case>? {
  match draft.collapse(edit units) {
    :connected => Branch { required: draft.required, outcome: :connected }
    :broken => Branch { required: none, outcome: :broken }
    :undecided => none
  }
}

// Makes the ends of a link that's up into one node.
fn merge(a: u32, b: u32, edit units: Units, edit draft: Draft, edit frontier: Frontier) {
  if a == b { return }
  draft.merge(edit units, b, a)
  frontier = frontier.renumbered(node => if node == b { a } else { node })
}

// Returns the draft's node for a link's end, and moves the frontier on.
fn take_up(end: End, edit draft: Draft, edit frontier: Frontier) -> u32 {
  if end.is_first { frontier.push(u32(draft.add_node(end.is_chosen))) }
  node = frontier.node_at(end.position)
  if end.is_last { frontier.remove(end.position) }
  node
}

// Numbers the nodes that are left in a way that forgets how they came about, so that equal cases
// compare as equal. Those with no links ahead come first, since a split there soon collapses more.
fn case_of(draft: Draft, frontier: Frontier, take outages: List<u32>, taken: Size) -> Case {
  var numbers = List<u32?>.filled(draft.nodes.size, none), is_chosen = List<Bool>()
  var kept = List<Size>(), links = List<Link>()
  kept.reserve(draft.nodes.size + frontier.runs.size)
  for at, node in draft.nodes {
    if not node.is_pinned and not node.links.is_empty() { kept.push(at) }
  }

  for run in frontier.runs { kept.push(run.node) }
  for at in kept {
    if numbers[at] is not none { continue }
    b = u32(is_chosen.size)
    numbers[at] = b
    is_chosen.push(draft.nodes[at].is_chosen)
    for neighbor, unit in draft.nodes[at].links {
      if numbers[neighbor] is some(a) { links.push(Link { a, b, unit }) }
    }
  }

  links.sort_by(link => (link.a, link.b))
  Case {
    taken,
    links,
    is_chosen,
    chosen_count: draft.chosen_count,
    frontier: frontier.renumbered(node => numbers[node] else panic("pinned nodes are kept")),
    outages,
  }
}
