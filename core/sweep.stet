// Splits a network on one link at a time, into the case where it's up and the case where it's down.
//
// Links are taken up in a fixed order, a batch at a time, and a case only describes the ones that
// have been taken up. So a split's cost doesn't depend on the rest of the network, and different
// histories often lead to equal cases, which the search then works out once.

import ./draft { Draft }
import ./order { sweep_order }
import ./parts { Part, Parts }

pub data Link { a: u32, b: u32, part: Part }

// The links of a collapsed network, in the order that they're taken up.
pub type Sweep {
  pub readonly links: List<Link>,
  batch_size: Int,
  is_chosen: List<Bool>,
  // The position of each node's last link.
  last_link: List<Size>,
} where batch_size >= 1

// A node of the network that still has links ahead, and the case's node that it's been merged into.
data Anchor { original: u32, node: u32 }

// What's left to decide, after some links have been assumed to be up or down.
pub type Case {
  // How many of the sweep's links have been taken up.
  pub readonly taken: Size,
  // Those that are still undecided, between the case's own nodes. The first is the one to split on.
  pub readonly links: List<Link>,
  is_chosen: List<Bool>,
  chosen_count: Size,
  frontier: List<Anchor>,
}

pub Case is Equal

pub type Outcome<Rest> = connected | broken | depends_on(Rest)

// The chosen nodes are connected if the required part is up and the outcome says so too.
pub data Branch<Rest> { required: Part?, outcome: Outcome<Rest> }

// Collapses a trimmed network. Returns a sweep over what's left, and the whole as a first branch.
pub fn begin(take draft: Draft, edit parts: Parts, batch_size: Int) -> (Sweep, Branch<Case>) {
  decided = collapse(edit draft, edit parts)
  sweep = Sweep(draft, batch_size)
  (sweep, decided else sweep.settle(edit parts, Draft(draft.chosen_count, draft.required), [], 0))
}

fn Sweep.new(draft: Draft, batch_size: Int) -> Sweep {
  var links = List<Link>(), is_taken = List.filled(draft.nodes.size, false)
  var last_link = List<Size>.filled(draft.nodes.size, 0)
  for node in sweep_order(draft.nodes) {
    is_taken[node] = true
    for neighbor, part in draft.nodes[node].links {
      if not is_taken[neighbor] { continue }
      last_link[neighbor] = links.size
      last_link[node] = links.size
      links.push(Link { a: u32(neighbor), b: u32(node), part })
    }
  }

  Sweep { links, batch_size, is_chosen: draft.nodes.map(node => node.is_chosen), last_link }
}

// What's left of a case if its first link is up, or if it's down.
pub fn Sweep.branch(self, edit parts: Parts, case: Case, is_up: Bool) -> Branch<Case> {
  var draft = Draft(case.chosen_count), frontier = case.frontier
  for is_chosen in case.is_chosen { draft.add_node(is_chosen) }
  for anchor in frontier { draft.set_pinned(anchor.node, true) }
  for link in case.links[1..] { draft.add_link(edit parts, link.a, link.b, link.part) }
  if is_up {
    Link { a, b, .. } = case.links[0]
    draft.merge(edit parts, b, a)
    for edit anchor in frontier {
      if anchor.node == b { anchor.node = a }
    }
  }

  @settle(edit parts, draft, frontier, case.taken)
}

// How many links a case has yet to decide. Both of its branches have fewer.
pub fn Sweep.links_left(self, case: Case) -> Size { @links.size - case.taken + case.links.size }

// Collapses a draft, and takes up more links whenever it runs out, until it's decided or needs a
// split.
fn Sweep.settle(
  self,
  edit parts: Parts,
  take draft: Draft,
  take frontier: List<Anchor>,
  taken_before: Size,
) -> Branch<Case> {
  var taken = taken_before
  loop {
    if collapse(edit draft, edit parts) is some(decided) { return decided }
    if draft.nodes.any(node => not node.links.is_empty()) {
      return Branch {
        required: draft.required,
        outcome: :depends_on(case_of(draft, frontier, taken)),
      }
    }

    if taken == @links.size { panic("a draft with no links left is decided") }
    end = min(taken + @batch_size, @links.size)
    for link in @links[taken..end] {
      a = @node_for(link.a, edit draft, edit frontier)
      b = @node_for(link.b, edit draft, edit frontier)
      draft.add_link(edit parts, a, b, link.part)
    }

    taken = end
    for anchor in frontier { draft.set_pinned(anchor.node, false) }
    frontier.retain(anchor => @last_link[anchor.original] >= end)
    for anchor in frontier { draft.set_pinned(anchor.node, true) }
  }
}

// Collapses a draft, and returns its branch if that decides it.
fn collapse(edit draft: Draft, edit parts: Parts) -> Branch<Case>? {
  match draft.collapse(edit parts) {
    :connected => Branch { required: draft.required, outcome: :connected }
    :broken => Branch { required: none, outcome: :broken }
    :undecided => none
  }
}

// The draft's node for one of the network's, which is added if this is its first link.
fn Sweep.node_for(self, original: u32, edit draft: Draft, edit frontier: List<Anchor>) -> Size {
  if frontier.first_where(anchor => anchor.original == original) is some(found) {
    return found.node
  }

  node = draft.add_node(@is_chosen[original])
  frontier.push(Anchor { original, node: u32(node) })
  node
}

// Numbers the nodes that are left in a way that forgets how they came about, so that equal cases
// compare as equal. Those with no links ahead come first, since a split there soon collapses more.
fn case_of(draft: Draft, frontier: [Anchor], taken: Size) -> Case {
  var numbers = List<u32?>.filled(draft.nodes.size, none), is_chosen = List<Bool>()
  var kept = List<Size>(), links = List<Link>()
  for at, node in draft.nodes {
    if not node.is_pinned and not node.links.is_empty() { kept.push(at) }
  }

  for anchor in frontier { kept.push(anchor.node) }
  for at in kept {
    if numbers[at] is not none { continue }
    b = u32(is_chosen.size)
    numbers[at] = b
    is_chosen.push(draft.nodes[at].is_chosen)
    for neighbor, part in draft.nodes[at].links {
      if numbers[neighbor] is some(a) { links.push(Link { a, b, part }) }
    }
  }

  links.sort_by(link => (link.a, link.b))
  Case {
    taken,
    links,
    is_chosen,
    chosen_count: draft.chosen_count,
    frontier: frontier.map(anchor => Anchor {
      ..anchor,
      node: numbers[anchor.node] else panic("the frontier's nodes are kept"),
    }),
  }
}
