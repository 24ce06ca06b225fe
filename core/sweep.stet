// Splits a network on one link at a time, into the case where it's up and the case where it's down.
//
// Links are taken up in a fixed order, a batch at a time, and a case only describes the ones that
// have been taken up. So a split's cost doesn't depend on the rest of the network, and different
// histories often lead to equal cases, which the search then works out once.

import ./draft { Draft, Node }
import ./frontier { Frontier }
import ./order { sweep_order }
import ./parts { Part, Parts }

// A link of the collapsed network. All cases have the same frontier nodes when they come to it, so
// its ends can be given by their positions there.
pub data Step { a: End, b: End, part: Part }

// A node joins the back of the frontier with its first link, and leaves with its last.
pub data End { position: u32, is_chosen: Bool, is_first: Bool, is_last: Bool }

// The links of a collapsed network, in the order that they're taken up.
pub type Sweep { pub readonly links: List<Step>, pace: Pace }

// How many links are taken up at once, and the most that are taken up without a split.
pub data Pace { batch_size: Size, stretch_size: Size } where batch_size >= 1 and stretch_size >= 1

// A link between two of a case's own nodes.
pub data Link { a: u32, b: u32, part: Part }

// What's left to decide, after some links have been assumed to be up or down.
pub type Case {
  // How many of the sweep's links have been taken up.
  pub readonly taken: Size,
  // Those that are still undecided. The first is the one to split on, or else the sweep's next is.
  pub readonly links: List<Link>,
  is_chosen: List<Bool>,
  chosen_count: Size,
  frontier: Frontier,
}

pub Case is Equal

pub type Outcome<Rest> = connected | broken | depends_on(Rest)

// The chosen nodes are connected if the required part is up and the outcome says so too.
pub data Branch<Rest> { required: Part?, outcome: Outcome<Rest> }

// Collapses a trimmed network. Returns a sweep over what's left, and the whole as a first branch.
pub fn begin(take draft: Draft, edit parts: Parts, pace: Pace) -> (Sweep, Branch<Case>) {
  decided = collapse(edit draft, edit parts)
  sweep = Sweep(draft, pace)
  (
    sweep,
    decided else sweep.settle(edit parts, Draft(draft.chosen_count, draft.required), Frontier(), 0),
  )
}

fn Sweep.new(draft: Draft, pace: Pace) -> Sweep {
  order = sweep_order(draft.nodes)
  var rank = List.filled(draft.nodes.size, 0), links = List<Step>()
  for at, node in order { rank[node] = at }

  var frontier = List<u32>(), links_seen = List.filled(draft.nodes.size, 0)
  for node in order {
    for neighbor, part in draft.nodes[node].links {
      if rank[neighbor] > rank[node] { continue }
      a = next_end(draft.nodes[neighbor], rank[neighbor], edit links_seen[neighbor], edit frontier)
      b = next_end(draft.nodes[node], rank[node], edit links_seen[node], edit frontier)
      links.push(Step { a, b, part })
    }
  }

  Sweep { links, pace }
}

// Describes a node as the end of its next link. Here the frontier is a list of ranks. They join it
// in order, so it can be searched by halving.
fn next_end(node: Node, rank: Int, edit links_seen: Int, edit frontier: List<u32>) -> End {
  links_seen += 1
  is_first = links_seen == 1
  is_last = links_seen == node.links.size
  if is_first { frontier.push(u32(rank)) }
  position = frontier.partition_point(earlier => earlier < rank)
  if is_last { _ = frontier.remove(position) }
  End { position: u32(position), is_chosen: node.is_chosen, is_first, is_last }
}

// The part that a case is split on.
pub fn Sweep.part_to_split(self, case: Case) -> Part {
  if case.links.first() is some(link) { link.part } else { @links[case.taken].part }
}

// What's left of a case if the link that it's split on is up, or if it's down.
pub fn Sweep.branch(self, edit parts: Parts, case: Case, is_up: Bool) -> Branch<Case> {
  claim parts.extends(old parts)

  // However large the network is, a branch takes up no more than the two ends of the link that's
  // split on, and of a stretch of others.
  claim take_up.calls.size <= 2 * (1 + @pace.stretch_size)

  var draft = Draft(case.chosen_count), frontier = case.frontier, taken = case.taken
  for is_chosen in case.is_chosen { draft.add_node(is_chosen) }
  Link { a, b, .. } = if case.links.first() is some(first) {
    for link in case.links[1..] { draft.add_link(edit parts, link.a, link.b, link.part) }
    first
  } else {
    taken += 1
    link_of(@links[case.taken], edit draft, edit frontier)
  }

  if is_up and a != b {
    draft.merge(edit parts, b, a)
    frontier = frontier.renumbered(node => if node == b { a } else { node })
  }

  @settle(edit parts, draft, frontier, taken)
}

// How many links a case has yet to decide. Both of its branches have fewer.
pub fn Sweep.links_left(self, case: Case) -> Size { @links.size - case.taken + case.links.size }

// Collapses a draft, and takes up more links whenever it runs out, until it's decided or needs a
// split. It also stops at the end of a stretch, or each of many splits could collapse the whole
// rest of the network. Batches and stretches end at fixed places, so that equal cases meet there.
fn Sweep.settle(
  self,
  edit parts: Parts,
  take draft: Draft,
  take frontier: Frontier,
  taken_before: Size,
) -> Branch<Case> {
  claim take_up.calls.size <= 2 * @pace.stretch_size

  stop = (taken_before + 1).round_up(@pace.stretch_size)
  var taken = taken_before
  loop {
    invariant taken <= stop and take_up.calls.size == 2 * (taken - taken_before)

    draft.pin_only(frontier.runs.map(run => Size(run.node)))
    if collapse(edit draft, edit parts) is some(decided) { return decided }
    if taken == stop or draft.nodes.any(node => not node.links.is_empty()) {
      return Branch {
        required: draft.required,
        outcome: :depends_on(case_of(draft, frontier, taken)),
      }
    }

    if taken == @links.size { panic("a draft with no links left is decided") }
    end = min((taken + 1).round_up(@pace.batch_size), min(stop, @links.size))
    for done, step in @links[taken..end] {
      invariant take_up.calls.size == 2 * (taken + done - taken_before)

      link = link_of(step, edit draft, edit frontier)
      draft.add_link(edit parts, link.a, link.b, link.part)
    }

    taken = end
  }
}

// Collapses a draft, and returns its branch if that decides it.
fn collapse(edit draft: Draft, edit parts: Parts) -> Branch<Case>? {
  match draft.collapse(edit parts) {
    :connected => Branch { required: draft.required, outcome: :connected }
    :broken => Branch { required: none, outcome: :broken }
    :undecided => none
  }
}

// Takes up both ends of a step, and returns it as a link between the draft's nodes.
fn link_of(step: Step, edit draft: Draft, edit frontier: Frontier) -> Link {
  a = take_up(step.a, edit draft, edit frontier)
  b = take_up(step.b, edit draft, edit frontier)
  Link { a, b, part: step.part }
}

// Returns the draft's node for a link's end, and moves the frontier on.
fn take_up(end: End, edit draft: Draft, edit frontier: Frontier) -> u32 {
  if end.is_first { frontier.push(u32(draft.add_node(end.is_chosen))) }
  node = frontier.node_at(end.position)
  if end.is_last { frontier.remove(end.position) }
  node
}

// Numbers the nodes that are left in a way that forgets how they came about, so that equal cases
// compare as equal. Those with no links ahead come first, since a split there soon collapses more.
fn case_of(draft: Draft, frontier: Frontier, taken: Size) -> Case {
  var numbers = List<u32?>.filled(draft.nodes.size, none), is_chosen = List<Bool>()
  var kept = List<Size>(), links = List<Link>()
  for at, node in draft.nodes {
    if not node.is_pinned and not node.links.is_empty() { kept.push(at) }
  }

  for run in frontier.runs { kept.push(run.node) }
  for at in kept {
    if numbers[at] is not none { continue }
    b = u32(is_chosen.size)
    numbers[at] = b
    is_chosen.push(draft.nodes[at].is_chosen)
    for neighbor, part in draft.nodes[at].links {
      if numbers[neighbor] is some(a) { links.push(Link { a, b, part }) }
    }
  }

  links.sort_by(link => (link.a, link.b))
  Case {
    taken,
    links,
    is_chosen,
    chosen_count: draft.chosen_count,
    frontier: frontier.renumbered(node => numbers[node] else panic("pinned nodes are kept")),
  }
}
