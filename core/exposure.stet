// Sets apart the links that share a hazard. They don't fail independently, so a draft can't hold
// them until their hazards have been decided.

import ./draft { Draft }
import ./parts { Part, Parts }
import ./threats { Threat }
import ./trim { Trimmed }

// A link that's up if its own part is, and none of its hazards has struck.
pub data Exposed { a: Size, b: Size, part: Part, hazards: Set<Part> }

// Returns a draft of the links that are independent, which requires each fatal hazard not to
// strike, and then the other links.
pub fn separate(kept: Trimmed, threats: [Threat], edit parts: Parts) -> (Draft, List<Exposed>) {
  if threats.is_empty() { return (kept.draft(edit parts), []) }
  var draft = kept.bare_draft(), exposed = List<Exposed>()
  var hazards_of = List.filled(kept.merged.links.size, Set<Part>())
  for threat in threats {
    hazard = parts.numbered(threat.number)
    if threat.is_fatal {
      draft.add_required(edit parts, hazard)
    } else {
      for link in threat.links { hazards_of[link].add(hazard) }
    }
  }

  for number in kept.links {
    ends = kept.merged.links[number]
    link = Exposed {
      a: ends.a,
      b: ends.b,
      part: parts.numbered(number),
      hazards: hazards_of[number],
    }

    if link.hazards.is_empty() {
      draft.add_link(edit parts, link.a, link.b, link.part)
    } else {
      exposed.push(link)
    }
  }

  (draft, exposed)
}
