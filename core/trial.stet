// Tries the ways to cut off one chosen node, a step at a time. It takes a part on a route to the
// root, which is the first chosen node, and tries it both failed and spared.
//
// Either tactic for choosing that part finds every set, but each has networks where it tries
// exponentially many choices that come to nothing.

import ./chance { Chance }
import ./hazard { Hazard }
import ./packing { Packing }
import ./topology { Ends, Topology }
import ./trim { trimmed }

// About how many looks at each link it takes to trim a network, and to find a border.
const trim_cost = 16
const border_cost = 3

// Asks for the sets that cut off `node` from the root, and leave the marked nodes with it.
pub data Question {
  topology: read Topology,
  hazards: [Hazard],
  chosen: [Size],
  node: Size,
  is_with_root: [Bool],
  max_size: Size,
}

// Whether the node has too many routes to the marked nodes for `room` more failures to cut.
pub fn Question.has_too_many_routes(self, room: Size, edit packing: Packing) -> Bool {
  packing.count(@topology, @node, room, goal => @is_with_root[goal]) is none
}

fn Question.links_under(self, part: Size) -> List<Size> {
  hazard = @hazards.get(part - @topology.links.size) else return [part]
  hazard.links_down(@topology)
}

pub type Tactic =
  // Takes a part where the routes are fewest, so that failing it is a step towards a set, and
  // sparing it is a step towards too many routes to cut. This suits a mesh, or routes side by side.
  | bottleneck
  // Grows the node's piece, and takes a part on its border. So failures that are far apart are
  // never tried together, unless one piece touches them all. This suits a long strip, such as a
  // ladder.
  | border

pub type Trial {
  tactic: Tactic,
  // The parts that have been decided, in order, and those of them that have failed.
  decided: List<Size> = [],
  failed: List<Size> = [],
  // Once it's done, this has all of the sets, among some others that have a part to spare.
  pub readonly found: List<List<Size>> = [],
  pub readonly is_done: Bool = false,
}

type Prospect = hopeless | cut_off | depends_on(Size)

pub fn Trial.new(tactic: Tactic) -> Trial { Trial { tactic } }

pub fn Trial.step(edit self, question: Question, edit packing: Packing) {
  room = question.max_size - @failed.size
  prospect = match @tactic {
    :bottleneck => @at_bottleneck(question, room, edit packing)
    :border => @at_border(question, room, edit packing)
  }

  match prospect {
    :hopeless => @spare_latest(edit packing)
    :cut_off => {
      @found.push(@failed.sorted())
      @spare_latest(edit packing)
    }
    :depends_on(part) => {
      packing.fates[part] = :failed
      @decided.push(part)
      @failed.push(part)
    }
  }
}

// Takes back all that this trial has decided.
pub fn Trial.undo(self, edit packing: Packing) {
  for part in @decided { packing.fates[part] = :undecided }
}

// Goes back to the latest part that failed, and spares it.
fn Trial.spare_latest(edit self, edit packing: Packing) {
  latest = @failed.pop()
  while @decided.last() is some(part) and part != latest {
    packing.fates[part] = :undecided
    _ = @decided.pop()
  }

  if latest is some(part) { packing.fates[part] = :spared } else { @is_done = true }
}

fn Trial.at_bottleneck(self, question: Question, room: Size, edit packing: Packing) -> Prospect {
  Question { topology, chosen, node, is_with_root, .. } = question

  // While the root is the only marked node, the count below would just repeat this one.
  is_root_alone = chosen.all(other => other == chosen[0] or not is_with_root[other])
  if not is_root_alone and question.has_too_many_routes(room, edit packing) { return :hopeless }

  // Only the routes to the root are branched on. Cutting each of the other nodes' routes too would
  // try many failures together that are sets on their own.
  count = packing.count(topology, node, room, goal => goal == chosen[0]) else return :hopeless
  if count == 0 { return :cut_off }

  // With room for just one more part, trying it costs less than asking if it's worth it.
  if room > 1 {
    for part in reverse @failed {
      packing.work += trim_cost * topology.links.size
      if not may_be_needed(topology, chosen, packing, part) { return :hopeless }
    }
  }

  // The routes take turns, since one may only be hemmed in by a poor choice of another.
  :depends_on(packing.bottleneck(@decided.size % count))
}

// Whether a part that has failed could still be one that a set can't spare. It can't if mending it
// would only bring back links that trimming leaves out. Without this, each dead end in one stretch
// of a network would be tried with every set in the others.
fn may_be_needed(topology: Topology, chosen: [Size], packing: Packing, part: Size) -> Bool {
  chances = List.filled_by(topology.links.size, link => {
    is_down = packing.is_down_without(link, part)
    Chance.of_working(if is_down { 0.0 } else if packing.is_spared(link) { 1.0 } else { 0.5 })
  })

  trimmed(topology, chances, chosen).links.any(link => packing.parts_on[link].has(part))
}

// The inside is sure to stay with the node, and only the outside can stay with the root.
fn Trial.at_border(self, question: Question, room: Size, edit packing: Packing) -> Prospect {
  Question { topology, chosen, node, is_with_root, .. } = question
  packing.work += border_cost * topology.links.size
  var sides = List.filled(topology.node_count(), Side.neither)
  inside = spread(topology, node, :inside, edit sides, link => packing.is_spared(link))
  if sides[chosen[0]] == :inside { return :hopeless }

  spread(topology, chosen[0], :outside, edit sides, link => not packing.is_down(link))
  if chosen.any(other => is_with_root[other] and sides[other] != :outside) { return :hopeless }

  // Mending any one part of a set has to bring back a link that leaves the root's piece. That piece
  // may turn out smaller than the outside, so the link could be anywhere that touches the outside.
  for part in @failed {
    is_needed = question.links_under(part).any(link => {
      Ends { a, b } = topology.links[link]
      (sides[a] == :outside or sides[b] == :outside) and not packing.is_down_without(link, part)
    })

    if not is_needed { return :hopeless }
  }

  var border = List<Size>()
  for from in inside {
    for link in topology.links_at[from] {
      is_across = sides[topology.links[link].other(from)] == :outside
      if is_across and not packing.is_down(link) { border.push(link) }
    }
  }

  link = border.first() else return :cut_off

  // Each route crosses the border, so a narrow one needs no count.
  if border.size > room and question.has_too_many_routes(room, edit packing) { return :hopeless }

  // A link's own part is its first. It's decided last, since it takes down the least.
  part = packing.parts_on[link].last_where(part => packing.fates[part] == :undecided)
  :depends_on(part else panic("a spared link leads inside"))
}

type Side = inside | outside | neither

// Puts `start` on a side, with the nodes on neither that open links lead to. Returns them in order
// of distance.
fn spread(
  topology: Topology,
  start: Size,
  side: Side,
  edit sides: [Side],
  is_open: fn(Size) -> Bool,
) -> ignorable List<Size> {
  var nodes: List<Size> = [start], done = 0
  sides[start] = side
  while nodes.get(done) is some(node) {
    for link in topology.links_at[node] {
      neighbor = topology.links[link].other(node)
      if sides[neighbor] == :neither and is_open(link) {
        sides[neighbor] = side
        nodes.push(neighbor)
      }
    }

    done += 1
  }

  nodes
}
