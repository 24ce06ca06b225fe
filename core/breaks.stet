// Says what a breaking set is, and checks whether some parts are one.

import ./hazard { Hazard, fatal_hazards }
import ./topology { Topology }

// Whether a division of the nodes into two sides is only crossed by links that have failed.
pub spec fn is_division(topology: Topology, failed: [Size], side: [Bool]) -> Bool {
  side.size == topology.links_at.size
    and every link, ends in topology.links { failed.has(link) or side[ends.a] == side[ends.b] }
}

// Failed links disconnect the chosen nodes if there's such a division with some on each side.
pub spec fn disconnects(topology: Topology, chosen: [Size], failed: [Size]) -> Bool {
  any side: List<Bool> {
    is_division(topology, failed, side) and separates_chosen(chosen, side)
  }
}

pub spec fn separates_chosen(chosen: [Size], side: [Bool]) -> Bool {
  any node in chosen { side.get(node) != side.get(chosen[0]) }
}

// Failed parts break the network if they take down a chosen node, or every link across a division.
pub spec fn breaks(topology: Topology, hazards: [Hazard], chosen: [Size], failed: [Size]) -> Bool {
  (any part in failed { is_fatal(topology, hazards, chosen, part) }) or any side: List<Bool> {
    side.size == topology.links_at.size
      and separates_chosen(chosen, side)
      and every link, ends in topology.links {
        is_down(topology, hazards, failed, link) or side[ends.a] == side[ends.b]
      }
  }
}

pub spec fn is_fatal(topology: Topology, hazards: [Hazard], chosen: [Size], part: Size) -> Bool {
  hazards.get(part - topology.links.size) is some(hazard) and hazard.is_fatal(chosen)
}

pub spec fn is_down(topology: Topology, hazards: [Hazard], failed: [Size], link: Int) -> Bool {
  any part in failed {
    part == link
      or (hazards.get(part - topology.links.size) is some(hazard)
        and hazard.takes_down(topology, link))
  }
}

// The parts break the network, and no fewer of them do.
pub spec fn is_breaking_set(
  topology: Topology,
  hazards: [Hazard],
  chosen: [Size],
  parts: [Size],
) -> Bool {
  breaks(topology, hazards, chosen, parts) and every fewer: List<Size> {
    if is_fewer(fewer, parts) { not breaks(topology, hazards, chosen, fewer) }
  }
}

// Together with those that are out, the parts break the network, and no fewer of them do.
pub spec fn is_further_set(
  topology: Topology,
  hazards: [Hazard],
  chosen: [Size],
  out: [Size],
  parts: [Size],
) -> Bool {
  breaks(topology, hazards, chosen, out + parts) and every fewer: List<Size> {
    if is_fewer(fewer, parts) { not breaks(topology, hazards, chosen, out + fewer) }
  }
}

spec fn is_fewer(fewer: [Size], whole: [Size]) -> Bool {
  (every part in fewer { whole.has(part) }) and any part in whole { not fewer.has(part) }
}

pub fn check_breaking_set(
  topology: Topology,
  hazards: [Hazard],
  chosen: [Size],
  parts: [Size],
) -> Bool {
  require chosen.all(node => node < topology.node_count())

  claim result == is_breaking_set(topology, hazards, chosen, parts)

  if not is_broken(topology, hazards, chosen, parts) { return false }
  for done, spared in parts {
    invariant every fewer: List<Size> {
      if (every part in fewer { parts.has(part) })
          and (any part in parts[..done] { not fewer.has(part) }) {
        not breaks(topology, hazards, chosen, fewer)
      }
    }

    rest = parts.filter(part => part != spared)
    if is_broken(topology, hazards, chosen, rest) { return false }

    // Fewer failures can't disconnect what more of them leave connected.
    prove every fewer: List<Size> {
      if (every part in fewer { rest.has(part) }) { not breaks(topology, hazards, chosen, fewer) }
    }
  }

  true
}

fn is_broken(topology: Topology, hazards: [Hazard], chosen: [Size], failed: [Size]) -> Bool {
  require chosen.all(node => node < topology.node_count())

  claim result == breaks(topology, hazards, chosen, failed)

  if hazards.is_empty() { return are_apart(topology, chosen, failed) }
  var down = copy failed
  for done, part in failed {
    invariant every earlier in failed[..done] { not is_fatal(topology, hazards, chosen, earlier) }
    invariant every link in 0..topology.links.size {
      down.has(link) == (failed.has(link) or is_down(topology, hazards, failed[..done], link))
    }

    hazard = hazards.get(part - topology.links.size) else continue
    if fatal_hazards([hazard], chosen)[0] { return true }
    down.extend(hazard.links_down(topology))
  }

  are_apart(topology, chosen, down)
}

pub fn are_apart(topology: Topology, chosen: [Size], failed: [Size]) -> Bool {
  require chosen.all(node => node < topology.node_count())

  claim result == disconnects(topology, chosen, failed)

  start = chosen.first() else return false
  is_reached = reached(topology, start, failed)
  chosen.any(node => not is_reached[node])
}

// Marks the nodes that `start` can still reach.
fn reached(topology: Topology, start: Size, failed: [Size]) -> List<Bool> {
  require start < topology.node_count()

  claim is_division(topology, failed, result) and result[start]
  claim is_inseparable(topology, failed, start, result)

  // A risk can take down too many links to look through them each time.
  has_failed = marks(failed, topology.links.size)
  var is_reached = List.filled(topology.node_count(), false), waiting: List<Size> = [start]
  is_reached[start] = true
  while waiting.pop() is some(node) {
    for done, link in topology.links_at[node] {
      invariant is_reached.size == topology.node_count() and is_reached[start] and is_reached[node]
      invariant every next in waiting { next < is_reached.size and is_reached[next] }

      // A working link only leads out of the marked nodes if it has yet to be followed.
      invariant every other, ends in topology.links {
        failed.has(other)
          or is_reached[ends.a] == is_reached[ends.b]
          or waiting.has(ends.a)
          or waiting.has(ends.b)
          or topology.links_at[node][done..].has(other)
      }

      neighbor = topology.links[link].other(node)
      if not is_reached[neighbor] and not has_failed[link] {
        is_reached[neighbor] = true
        waiting.push(neighbor)
      }
    }
  }

  is_reached
}

// Says of each number below `count` whether it's one of these.
fn marks(numbers: [Size], count: Size) -> List<Bool> {
  claim result.size == count and every number in 0..count { result[number] == numbers.has(number) }

  var is_marked = List.filled(count, false)
  for number in numbers {
    if number < count { is_marked[number] = true }
  }

  is_marked
}

// No division separates any of the marked nodes from `start`.
spec fn is_inseparable(topology: Topology, failed: [Size], start: Size, is_marked: [Bool]) -> Bool {
  every side: List<Bool> {
    if is_division(topology, failed, side) {
      every node, is_in in is_marked {
        if is_in { side.get(node) == side.get(start) }
      }
    }
  }
}
