// Trims a network that has hazards, and leaves out those that can't affect the outcome.

import ./chance { Chance }
import ./hazard { Hazard, fatal_hazards }
import ./topology { Topology }

// A hazard that matters, by its number among the parts, and the kept links that it takes down.
pub data Threat { number: Size, is_fatal: Bool, links: List<Size> }

// Each link's chance as trimming should see it, which only asks whether a link never works or never
// fails. A fatal hazard is no threat to a perfect link, since nothing matters once it has struck.
pub fn outlooks(
  topology: Topology,
  hazards: [Hazard],
  chances: [Chance],
  chosen: [Size],
) -> List<Chance> {
  var found = copy chances[..topology.links.size]
  is_fatal = fatal_hazards(hazards, chosen)
  for at, hazard in hazards {
    chance = chances[topology.links.size + at]
    for link in hazard.links_down(topology) {
      if chance.up == 0.0 {
        found[link] = Chance.of_working(0.0)
      } else if chance.down > 0.0 and not is_fatal[at] and found[link].down == 0.0 {
        found[link] = Chance.of_working(0.5)
      }
    }
  }

  found
}

// The hazards that can strike, and that would take down a chosen node or a link that was kept.
pub fn threats_to(
  topology: Topology,
  hazards: [Hazard],
  chances: [Chance],
  chosen: [Size],
  kept: [Size],
) -> List<Threat> {
  if hazards.is_empty() { return [] }
  (is_fatal, is_kept) = (fatal_hazards(hazards, chosen), Set.of(kept))
  var found = List<Threat>()
  for at, hazard in hazards {
    number = topology.links.size + at
    links = hazard.links_down(topology).filter(link => is_kept.has(link))
    if chances[number].down > 0.0 and (is_fatal[at] or not links.is_empty()) {
      found.push(Threat { number, is_fatal: is_fatal[at], links })
    }
  }

  found
}
