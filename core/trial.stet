// Tries the ways to cut off one chosen node, a step at a time. It takes a part on a route to the
// root, which is the first chosen node, and tries it both failed and spared.
//
// Either tactic for choosing that part finds every set, but each has networks where it tries
// exponentially many choices that come to nothing.

import ./chance { Chance }
import ./decisions { Decisions }
import ./hazard { Hazard }
import ./lineup { Lineup }
import ./numbering { links_under }
import ./packing { Packing }
import ./piece { Piece }
import ./topology { Ends, Topology }
import ./trim { trimmed }

// About how many looks at each link it takes to trim a network, and to find a border.
const trim_cost = 16
const border_cost = 3

// Asks for the breaking sets of up to `max_size` parts.
pub data Question {
  topology: read Topology,
  hazards: [Hazard],
  chosen: [Size],
  lineup: read Lineup,
  max_size: Size,
}

// Whether a node has too many routes to those before it in the lineup for any more failures that
// the size allows to cut them.
pub fn Question.has_too_many_routes(
  self,
  node: Size,
  decisions: Decisions,
  edit packing: Packing,
) -> Bool {
  room = @room(decisions)
  packing.count(@topology, decisions, node, room, goal => @lineup.is_before(goal, node)) is none
}

// How many more parts may fail.
fn Question.room(self, decisions: Decisions) -> Size { @max_size - decisions.failed.size }

type Tactic =
  // Takes a part where the routes are fewest, so that failing it is a step towards a set, and
  // sparing it is a step towards too many routes to cut. This suits a mesh, or routes side by side.
  | bottleneck
  // Grows the node's piece, and takes a part on its border. So failures that are far apart are
  // never tried together, unless one piece touches them all. This suits a long strip, such as a
  // ladder.
  | border

// How many passes' work the first of two tactics does alone, and then how much it does for each
// unit of the second's.
pub data Turns { head_start: Size, lead: Size }

// With these, the second adds about an eighth to the time where it's of no help.
pub const usual_turns = Turns { head_start: 128, lead: 8 }

// Returns all the sets that cut off `node` from the root and leave the nodes before it there, among
// some others that have a part to spare. The tactics take turns, and the first to finish has the
// answer. The decisions are left as they were.
pub fn cutting_off(
  question: Question,
  node: Size,
  turns: Turns,
  edit decisions: Decisions,
  edit packing: Packing,
) -> List<List<Size>> {
  var first = Trial { tactic: :bottleneck, node }, second = Trial { tactic: :border, node }
  head_start = turns.head_start * question.topology.links.size
  while first.work < head_start and not first.is_done {
    first.step(question, edit decisions, edit packing)
  }

  if first.is_done { return first.found }

  var second_decisions = copy decisions
  second_decisions.undo()
  first.work = 0
  while not first.is_done and not second.is_done {
    if first.work < turns.lead * second.work {
      first.step(question, edit decisions, edit packing)
    } else {
      second.step(question, edit second_decisions, edit packing)
    }
  }

  decisions.undo()
  if first.is_done { first.found } else { second.found }
}

// One tactic's progress in cutting off a node.
type Trial {
  tactic: Tactic,
  node: Size,
  // How many looks at a link it has taken, or the like.
  work: Int = 0,
  found: List<List<Size>> = [],
  is_done: Bool = false,
}

type Prospect = hopeless | cut_off | depends_on(Size)

fn Trial.step(edit self, question: Question, edit decisions: Decisions, edit packing: Packing) {
  prospect = match @tactic {
    :bottleneck => @at_bottleneck(question, decisions, edit packing)
    :border => @at_border(question, decisions, edit packing)
  }

  match prospect {
    :hopeless => @is_done = not decisions.spare_latest()
    :cut_off => {
      @found.push(decisions.failed.sorted())
      @is_done = not decisions.spare_latest()
    }
    :depends_on(part) => decisions.try_failing(part)
  }
}

// Like Question.has_too_many_routes, but on this trial's clock.
fn Trial.has_too_many_routes(
  edit self,
  question: Question,
  decisions: Decisions,
  edit packing: Packing,
) -> Bool {
  has_too_many = question.has_too_many_routes(@node, decisions, edit packing)
  @work += packing.looks
  has_too_many
}

fn Trial.at_bottleneck(
  edit self,
  question: Question,
  decisions: Decisions,
  edit packing: Packing,
) -> Prospect {
  Question { topology, chosen, lineup, .. } = question
  room = question.room(decisions)

  // While the root is the only earlier node, the count below would just repeat this one.
  is_root_alone = @node == lineup.others[0]
  if not is_root_alone and @has_too_many_routes(question, decisions, edit packing) {
    return :hopeless
  }

  // Only the routes to the root are branched on. Cutting each of the other nodes' routes too would
  // try many failures together that are sets on their own.
  routes = packing.count(topology, decisions, @node, room, goal => goal == lineup.root)
  @work += packing.looks
  count = routes else return :hopeless
  if count == 0 { return :cut_off }

  // With room for just one more part, trying it costs less than asking if it's worth it.
  if room > 1 {
    for part in reverse decisions.failed {
      @work += trim_cost * topology.links.size
      if not may_be_needed(topology, chosen, decisions, part) { return :hopeless }
    }
  }

  // The routes take turns, since one may only be hemmed in by a poor choice of another.
  :depends_on(packing.bottleneck(decisions.decided.size % count))
}

// Whether a part that has failed could still be one that a set can't spare. It can't if mending it
// would only bring back links that trimming leaves out. Without this, each dead end in one stretch
// of a network would be tried with every set in the others.
fn may_be_needed(topology: Topology, chosen: [Size], decisions: Decisions, part: Size) -> Bool {
  chances = List.filled_by(topology.links.size, link => {
    is_down = decisions.is_down_without(link, part)
    Chance.of_working(if is_down { 0.0 } else if decisions.is_spared(link) { 1.0 } else { 0.5 })
  })

  trimmed(topology, chances, chosen).links.any(link => decisions.parts_on[link].has(part))
}

// The inside is sure to stay with the node, and only the outside can stay with the root.
fn Trial.at_border(
  edit self,
  question: Question,
  decisions: Decisions,
  edit packing: Packing,
) -> Prospect {
  Question { topology, chosen, lineup, .. } = question
  @work += border_cost * topology.links.size
  inside = Piece.around(topology, @node, (link, _) => decisions.is_spared(link))
  if inside.has(lineup.root) { return :hopeless }

  outside = Piece.around(
    topology,
    lineup.root,
    (link, node) => not inside.has(node) and not decisions.is_down(link),
  )
  if chosen.any(other => lineup.is_before(other, @node) and not outside.has(other)) {
    return :hopeless
  }

  // Mending any one part of a set has to bring back a link that leaves the root's piece. That piece
  // may turn out smaller than the outside, so the link could be anywhere that touches the outside.
  for part in decisions.failed {
    is_needed = links_under(topology, question.hazards, part).any(link => {
      Ends { a, b } = topology.links[link]
      (outside.has(a) or outside.has(b)) and not decisions.is_down_without(link, part)
    })

    if not is_needed { return :hopeless }
  }

  var border = List<Size>()
  for from in inside.nodes {
    for link in topology.links_at[from] {
      is_across = outside.has(topology.links[link].other(from))
      if is_across and not decisions.is_down(link) { border.push(link) }
    }
  }

  link = border.first() else return :cut_off

  // Each route crosses the border, so a narrow one needs no count.
  if border.size > question.room(decisions)
      and @has_too_many_routes(question, decisions, edit packing) {
    return :hopeless
  }

  // A link's own part is its first. It's decided last, since it takes down the least.
  part = decisions.parts_on[link].last_where(part => decisions.is_undecided(part))
  :depends_on(part else panic("a spared link leads inside"))
}
