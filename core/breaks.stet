// Says what a breaking set is, and checks whether some links are one.

import ./topology { Topology }

// Whether a division of the nodes into two sides is only crossed by links that have failed.
pub spec fn is_division(topology: Topology, failed: [Size], side: [Bool]) -> Bool {
  side.size == topology.links_at.size
    and every link, ends in topology.links { failed.has(link) or side[ends.a] == side[ends.b] }
}

// Failed links disconnect the chosen nodes if there's such a division with some on each side.
pub spec fn disconnects(topology: Topology, chosen: [Size], failed: [Size]) -> Bool {
  any side: List<Bool> {
    is_division(topology, failed, side) and parts_chosen(chosen, side)
  }
}

pub spec fn parts_chosen(chosen: [Size], side: [Bool]) -> Bool {
  any node in chosen { side.get(node) != side.get(chosen[0]) }
}

// The links disconnect the chosen nodes, and no smaller part of them does.
pub spec fn is_breaking_set(topology: Topology, chosen: [Size], links: [Size]) -> Bool {
  disconnects(topology, chosen, links) and every part: List<Size> {
    if is_smaller_part(part, links) { not disconnects(topology, chosen, part) }
  }
}

spec fn is_smaller_part(part: [Size], whole: [Size]) -> Bool {
  (every link in part { whole.has(link) }) and any link in whole { not part.has(link) }
}

pub fn check_breaking_set(topology: Topology, chosen: [Size], links: [Size]) -> Bool {
  require chosen.all(node => node < topology.node_count())

  claim result == is_breaking_set(topology, chosen, links)

  if not are_apart(topology, chosen, links) { return false }
  for done, spared in links {
    invariant every part: List<Size> {
      if (every link in part { links.has(link) })
          and (any link in links[..done] { not part.has(link) }) {
        not disconnects(topology, chosen, part)
      }
    }

    rest = links.filter(link => link != spared)
    if are_apart(topology, chosen, rest) { return false }

    // Fewer failures can't disconnect what more of them leave connected.
    prove every part: List<Size> {
      if (every link in part { rest.has(link) }) { not disconnects(topology, chosen, part) }
    }
  }

  true
}

pub fn are_apart(topology: Topology, chosen: [Size], failed: [Size]) -> Bool {
  require chosen.all(node => node < topology.node_count())

  claim result == disconnects(topology, chosen, failed)

  start = chosen.first() else return false
  is_reached = reached(topology, start, failed)
  chosen.any(node => not is_reached[node])
}

// Marks the nodes that `start` can still reach.
fn reached(topology: Topology, start: Size, failed: [Size]) -> List<Bool> {
  require start < topology.node_count()

  claim is_division(topology, failed, result) and result[start]
  claim is_inseparable(topology, failed, start, result)

  var is_reached = List.filled(topology.node_count(), false), waiting: List<Size> = [start]
  is_reached[start] = true
  while waiting.pop() is some(node) {
    for done, link in topology.links_at[node] {
      invariant is_reached.size == topology.node_count() and is_reached[start] and is_reached[node]
      invariant every next in waiting { next < is_reached.size and is_reached[next] }

      // A working link only leads out of the marked nodes if it has yet to be followed.
      invariant every other, ends in topology.links {
        failed.has(other)
          or is_reached[ends.a] == is_reached[ends.b]
          or waiting.has(ends.a)
          or waiting.has(ends.b)
          or topology.links_at[node][done..].has(other)
      }

      neighbor = topology.links[link].other(node)
      if not is_reached[neighbor] and not failed.has(link) {
        is_reached[neighbor] = true
        waiting.push(neighbor)
      }
    }
  }

  is_reached
}

// No division parts any of the marked nodes from `start`.
spec fn is_inseparable(topology: Topology, failed: [Size], start: Size, is_marked: [Bool]) -> Bool {
  every side: List<Bool> {
    if is_division(topology, failed, side) {
      every node, is_in in is_marked {
        if is_in { side.get(node) == side.get(start) }
      }
    }
  }
}
