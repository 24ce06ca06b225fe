// Trims a network that has hazards, and leaves out those that can't affect the outcome.

import ./chance { Chance }
import ./hazard { Hazard, fatal_hazards }
import ./idle { link_outlooks, outlook }
import ./numbering { hazard_part }
import ./topology { Topology }

// A hazard that matters, by its number among the parts, and the kept links that it takes down.
pub data Threat { number: Size, is_fatal: Bool, links: List<Size> }

// Each link's chance as trimming should see it, which only asks whether a link never works or never
// fails. A fatal hazard is no threat to a perfect link, since nothing matters once it has struck.
pub fn outlooks(
  topology: Topology,
  hazards: [Hazard],
  chances: [Chance],
  chosen: [Size],
) -> List<Chance> {
  claim identical(result, link_outlooks(topology, hazards, chances, chosen))

  var found = copy chances[..topology.links.size]
  is_fatal = fatal_hazards(hazards, chosen)
  for at, hazard in hazards {
    invariant found.size == topology.links.size and every link, seen in found {
      identical(seen, outlook(topology, hazards[..at], chances, chosen, link))
    }

    chance = chances[hazard_part(topology, at)]
    links = hazard.links_down(topology)
    for done, link in links {
      invariant found.size == topology.links.size and every other, seen in found {
        if links[..done].has(other) {
          identical(seen, outlook(topology, hazards[..at + 1], chances, chosen, other))
        } else {
          identical(seen, outlook(topology, hazards[..at], chances, chosen, other))
        }
      }

      if chance.up == 0.0 {
        found[link] = Chance { up: 0.0, down: 1.0 }
      } else if chance.down > 0.0 and not is_fatal[at] and found[link].down == 0.0 {
        found[link] = Chance { up: 0.5, down: 0.5 }
      }
    }
  }

  found
}

// The hazards that can strike, and that would take down a chosen node or a link that was kept.
pub fn threats_to(
  topology: Topology,
  hazards: [Hazard],
  chances: [Chance],
  chosen: [Size],
  kept: [Size],
) -> List<Threat> {
  proved require every link in kept { link < topology.links.size }

  claim every threat in result {
    hazards.get(threat.number - topology.links.size) is some(hazard)
      and (hazard.is_fatal(chosen) or any link in kept { hazard.takes_down(topology, link) })
  }

  if hazards.is_empty() { return [] }
  (is_fatal, is_kept) = (fatal_hazards(hazards, chosen), Set.of(kept))
  var found = List<Threat>()
  for at, hazard in hazards {
    number = hazard_part(topology, at)
    links = hazard.links_down(topology).filter(link => is_kept.has(link))
    if chances[number].down > 0.0 and (is_fatal[at] or not links.is_empty()) {
      found.push(Threat { number, is_fatal: is_fatal[at], links })
    }
  }

  found
}
