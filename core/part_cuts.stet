// Finds the breaking sets of parts up to a size.
//
// A risk can leave the network in many pieces, so the search in cuts.stet doesn't carry over. This
// one takes a part on a route between two chosen nodes, and tries it both failed and spared. It
// takes one where the routes are fewest, so that failing it is a step towards a set, and sparing it
// is a step towards too many routes to cut.

import random
import ./breaks { are_apart, check_breaking_set, is_breaking_set }
import ./chance { Chance }
import ./cuts
import ./hazard { Hazard, fatal_hazards }
import ./packing { Packing }
import ./topology { Topology }
import ./trim { trimmed }

// The sets are in order of size and then of their parts, and each set's parts are in order too.
pub fn breaking_sets(
  topology: Topology,
  hazards: [Hazard],
  chosen: [Size],
  max_size: Size,
) -> List<List<Size>> {
  require chosen.all(node => node < topology.node_count())

  claim every parts in result {
    parts.size <= max_size and is_breaking_set(topology, hazards, chosen, parts)
  }

  if hazards.is_empty() { return cuts.breaking_sets(topology, chosen, max_size) }
  var found = candidates(topology, hazards, chosen, max_size).into_list()
  found.sort_by(parts => (parts.size, parts[..]))
  found.retain(
    parts => parts.size <= max_size and check_breaking_set(topology, hazards, chosen, parts)
  )
  found
}

// Returns all the breaking sets within the size, among some others that have a part to spare.
fn candidates(
  topology: Topology,
  hazards: [Hazard],
  chosen: [Size],
  max_size: Size,
) -> Set<List<Size>> {
  if are_apart(topology, chosen, []) { return Set.of([List<Size>()]) }
  var found = Set<List<Size>>()
  root = chosen.first() else return found
  link_count = topology.links.size
  var packing = Packing(topology, parts_on_links(topology, hazards), link_count + hazards.size)

  // A hazard that takes down a chosen node is a set on its own, and so is in no other.
  var untried = List<Size>()
  for at, is_fatal in fatal_hazards(hazards, chosen) {
    if is_fatal {
      found.put([link_count + at])
      packing.fates[link_count + at] = :spared
    } else {
      untried.push(at)
    }
  }

  untried.sort_by_int(at => hazards[at].links_down(topology).size)

  // As in cuts.stet, a set is looked for at the first chosen node that it cuts off from the root,
  // and a shuffled order keeps each node's routes to the earlier ones short.
  var shuffled = copy chosen, rng = random.new(0)
  var is_with_root = List.filled(topology.node_count(), false)
  rng.shuffle(edit shuffled)
  is_with_root[root] = true
  for node in shuffled {
    if is_with_root[node] { continue }
    if packing.count(topology, node, max_size, goal => is_with_root[goal]) is not none {
      // A wide hazard leaves most nodes with too few routes to be ruled out nearby. So each node
      // that takes a pass pays for one more, which tries the widest hazard that's left on its own.
      if untried.pop() is some(at) {
        is_set = are_apart(topology, chosen, hazards[at].links_down(topology))
        if is_set { found.put([link_count + at]) }
        if is_set or max_size == 1 { packing.fates[link_count + at] = :spared }
      }

      found.extend(cutting_off(topology, chosen, node, is_with_root, max_size, edit packing))
    }

    is_with_root[node] = true
  }

  found
}

fn parts_on_links(topology: Topology, hazards: [Hazard]) -> List<List<Size>> {
  var parts_on: List<List<Size>> = List.filled_by(topology.links.size, link => [Size(link)])
  for at, hazard in hazards {
    for link in hazard.links_down(topology) { parts_on[link].push(topology.links.size + at) }
  }

  parts_on
}

// Tries the ways to cut off a node from the root, which is the first chosen one, and from those
// that are to stay with it.
fn cutting_off(
  topology: Topology,
  chosen: [Size],
  node: Size,
  is_with_root: [Bool],
  max_size: Size,
  edit packing: Packing,
) -> List<List<Size>> {
  // The parts that have been decided, in order, and those of them that have failed.
  var found = List<List<Size>>(), decided = List<Size>(), failed = List<Size>()
  loop {
    room = max_size - failed.size

    // Only the routes to the root are branched on. Cutting each of the other nodes' routes too
    // would try many failures together that are sets on their own.
    if packing.count(topology, node, room, goal => is_with_root[goal]) is not none
        and packing.count(topology, node, room, goal => goal == chosen[0]) is some(count) {
      // With room for just one more part, trying it costs less than asking if it's worth it.
      if count == 0 {
        found.push(failed.sorted())
      } else if room == 1 or failed.all(part => may_be_needed(topology, chosen, packing, part)) {
        // The routes take turns, since one may only be hemmed in by a poor choice of another.
        part = packing.bottleneck(decided.size % count)
        packing.fates[part] = :failed
        decided.push(part)
        failed.push(part)
        continue
      }
    }

    // Goes back to the latest part that failed, and spares it.
    latest = failed.pop()
    while decided.last() is some(part) and part != latest {
      packing.fates[part] = :undecided
      _ = decided.pop()
    }

    packing.fates[latest else return found] = :spared
  }
}

// Whether a part that has failed could still be one that a set can't spare. It can't if mending it
// would only bring back links that trimming leaves out. Without this, each dead end in one stretch
// of a network would be tried with every set in the others.
fn may_be_needed(topology: Topology, chosen: [Size], packing: Packing, part: Size) -> Bool {
  chances = List.filled_by(topology.links.size, link => {
    is_down = packing.parts_on[link].any(other => other != part and packing.fates[other] == :failed)
    Chance.of_working(if is_down { 0.0 } else if packing.is_spared(link) { 1.0 } else { 0.5 })
  })

  trimmed(topology, chances, chosen).links.any(link => packing.parts_on[link].has(part))
}
