// Finds the breaking sets of parts up to a size.
//
// A risk can leave the network in many pieces, so the search in cuts.stet doesn't carry over. This
// one decides on parts, where that one decides on nodes, and trial.stet has its steps.

import ./breaks { are_apart, check_breaking_set, is_breaking_set }
import ./bridges { breaking_bridges }
import ./cuts
import ./decisions { Decisions }
import ./hazard { Hazard }
import ./lineup { Lineup }
import ./numbering { fatal_parts, hazard_parts, links_under, part_count }
import ./packing { Packing }
import ./topology { Topology }
import ./trial { Question, Turns, cutting_off, usual_turns }

// The sets are in order of size and then of their parts, and each set's parts are in order too.
pub fn breaking_sets(
  topology: Topology,
  hazards: [Hazard],
  chosen: [Size],
  max_size: Size,
) -> List<List<Size>> {
  require chosen.all(node => node < topology.node_count())

  claim every parts in result {
    parts.size <= max_size and is_breaking_set(topology, hazards, chosen, parts)
  }

  if hazards.is_empty() { return cuts.breaking_sets(topology, chosen, max_size) }
  if are_apart(topology, chosen, []) { return [[]] }
  if max_size == 0 { return [] }
  bridges = breaking_bridges(topology, chosen)
  var found = candidates(topology, hazards, chosen, bridges, max_size, usual_turns).into_list()
  found.retain(
    parts => parts.size <= max_size and check_breaking_set(topology, hazards, chosen, parts)
  )
  for link in bridges { found.push([link]) }
  found.sort_by(parts => (parts.size, parts[..]))
  found
}

// Returns all the breaking sets within the size, apart from the bridges, among some others that
// have a part to spare. The chosen nodes are connected while every part is up.
fn candidates(
  topology: Topology,
  hazards: [Hazard],
  chosen: [Size],
  bridges: [Size],
  max_size: Size,
  turns: Turns,
) -> Set<List<Size>> {
  lineup = Lineup.of(topology, chosen) else return Set()
  question = Question { topology, hazards, chosen, lineup, max_size }
  var finder = Finder(topology, hazards)
  for link in bridges { finder.decisions.rule_out(link) }
  finder.add_fatal_hazards(question)
  var screen = Screen(question, finder.decisions)
  while screen.next(question, edit finder) is some(node) {
    finder.add_sets_cutting_off(question, node, turns)
  }

  finder.found
}

// The state of one search. A part that's a set on its own is in no other, so it's ruled out of the
// rest of the search as soon as that's known.
type Finder { decisions: Decisions, packing: Packing, found: Set<List<Size>> = Set() }

fn Finder.new(topology: Topology, hazards: [Hazard]) -> Finder {
  Finder {
    decisions: Decisions(topology, hazards),
    packing: Packing(topology, part_count(topology, hazards)),
  }
}

fn Finder.add_single(edit self, part: Size) {
  @found.put([part])
  @decisions.rule_out(part)
}

fn Finder.add_fatal_hazards(edit self, question: Question) {
  Question { topology, hazards, chosen, .. } = question
  is_fatal = fatal_parts(topology, hazards, chosen)
  for part in hazard_parts(topology, hazards) {
    if is_fatal[part] { @add_single(part) }
  }
}

fn Finder.try_alone(edit self, question: Question, part: Size) {
  Question { topology, hazards, chosen, max_size, .. } = question
  if are_apart(topology, chosen, links_under(topology, hazards, part)) {
    @add_single(part)
  } else if max_size == 1 {
    @decisions.rule_out(part)
  }
}

fn Finder.add_sets_cutting_off(edit self, question: Question, node: Size, turns: Turns) {
  @found.extend(cutting_off(question, node, turns, edit @decisions, edit @packing))
}

// Goes down the lineup, and lets through the nodes that have few enough routes to be worth a
// search.
//
// A wide hazard is on most routes, and would let nearly every node through. But it takes a pass to
// try a hazard on its own, which is too much for all of them. So each node that gets through, and
// will take a pass anyway, pays for trying the widest that's left.
type Screen {
  // How many of the lineup's nodes have been screened.
  done: Size = 0,
  // The hazards that haven't been tried on their own, with the widest last.
  untried: List<Size>,
}

fn Screen.new(question: Question, decisions: Decisions) -> Screen {
  Question { topology, hazards, .. } = question
  var untried = hazard_parts(topology, hazards).filter(part => decisions.is_undecided(part))
  untried.sort_by_int(part => links_under(topology, hazards, part).size)
  Screen { untried }
}

fn Screen.next(edit self, question: Question, edit finder: Finder) -> Size? {
  while question.lineup.others.get(@done) is some(node) {
    @done += 1
    if question.has_too_many_routes(node, finder.decisions, edit finder.packing) { continue }
    if @untried.pop() is some(widest) { finder.try_alone(question, widest) }
    return node
  }

  none
}
