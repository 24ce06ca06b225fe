// Finds the breaking sets of parts up to a size.
//
// A risk can leave the network in many pieces, so the search in cuts.stet doesn't carry over. This
// one decides on parts, where that one decides on nodes, and trial.stet has its steps.

import ./breaks { are_apart, check_breaking_set, is_breaking_set }
import ./bridges { breaking_bridges }
import ./cuts
import ./decisions { Decisions }
import ./hazard { Hazard }
import ./lineup { Lineup }
import ./numbering { fatal_parts, hazard_parts, links_under, part_count }
import ./packing { Packing }
import ./topology { Topology }
import ./trial { Question, Turns, cutting_off, usual_turns }

// The sets are in order of size and then of their parts, and each set's parts are in order too.
pub fn breaking_sets(
  topology: Topology,
  hazards: [Hazard],
  chosen: [Size],
  max_size: Size,
) -> List<List<Size>> {
  require chosen.all(node => node < topology.node_count())

  claim every parts in result {
    parts.size <= max_size and is_breaking_set(topology, hazards, chosen, parts)
  }

  if hazards.is_empty() { return cuts.breaking_sets(topology, chosen, max_size) }
  if are_apart(topology, chosen, []) { return [[]] }
  if max_size == 0 { return [] }
  bridges = breaking_bridges(topology, chosen)
  var found = candidates(topology, hazards, chosen, bridges, max_size, usual_turns).into_list()
  found.retain(
    parts => parts.size <= max_size and check_breaking_set(topology, hazards, chosen, parts)
  )
  for link in bridges { found.push([link]) }
  found.sort_by(parts => (parts.size, parts[..]))
  found
}

// Returns all the breaking sets within the size, apart from the bridges, among some others that
// have a part to spare. The chosen nodes are connected while every part is up.
fn candidates(
  topology: Topology,
  hazards: [Hazard],
  chosen: [Size],
  bridges: [Size],
  max_size: Size,
  turns: Turns,
) -> Set<List<Size>> {
  var found = Set<List<Size>>()
  lineup = Lineup.of(topology, chosen) else return found
  var decisions = Decisions(topology, hazards)
  var packing = Packing(topology, part_count(topology, hazards))

  // A part that's a set on its own is in no other. A bridge is one, and so is a hazard that takes
  // down a chosen node.
  for link in bridges { decisions.rule_out(link) }
  var untried = List<Size>()
  is_fatal = fatal_parts(topology, hazards, chosen)
  for part in hazard_parts(topology, hazards) {
    if is_fatal[part] {
      found.put([part])
      decisions.rule_out(part)
    } else {
      untried.push(part)
    }
  }

  untried.sort_by_int(part => links_under(topology, hazards, part).size)

  question = Question { topology, hazards, chosen, lineup, max_size }
  for node in lineup.others {
    if not question.has_too_many_routes(node, decisions, edit packing) {
      // A wide hazard leaves most nodes with too few routes to be ruled out nearby. So each node
      // that takes a pass pays for one more, which tries the widest hazard that's left on its own.
      if untried.pop() is some(part) {
        is_set = are_apart(topology, chosen, links_under(topology, hazards, part))
        if is_set { found.put([part]) }
        if is_set or max_size == 1 { decisions.rule_out(part) }
      }

      found.extend(cutting_off(question, node, turns, edit decisions, edit packing))
    }
  }

  found
}
