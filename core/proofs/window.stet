// Why a breaking set of what's left of the network is a further set of the whole one.

part of window

// Whether `left` is the network with a loop in place of each link that's down.
spec fn is_left(topology: Topology, hazards: [Hazard], out: [Size], left: Topology) -> Bool {
  left.links_at.size == topology.links_at.size
    and left.links.size == topology.links.size
    and every link, ends in topology.links {
      left.links[link].a == ends.a
        and left.links[link].b
          == if is_down(topology, hazards, out, link) { ends.a } else { ends.b }
    }
}

// Failures break what's left exactly when they break the network along with the parts that are out.
proof fn set_carries_over(
  topology: Topology,
  hazards: [Hazard],
  chosen: [Size],
  out: [Size],
  left: Topology,
  parts: [Size],
) {
  require is_left(topology, hazards, out, left), is_breaking_set(left, hazards, chosen, parts)
  require every part in out { not is_fatal(topology, hazards, chosen, part) }

  claim is_further_set(topology, hazards, chosen, out, parts)
}

// A part that's out would be one to spare.
proof fn has_nothing_out(
  topology: Topology,
  hazards: [Hazard],
  chosen: [Size],
  out: [Size],
  parts: [Size],
) {
  require is_further_set(topology, hazards, chosen, out, parts)

  claim every part in parts { not out.has(part) }

  spec rest = parts.filter(part => not out.has(part))
  prove every part in out + parts { (out + rest).has(part) }
  prove breaks(topology, hazards, chosen, out + rest)
}

// With nothing out, a breaking set is a further set.
pub proof fn with_nothing_out(topology: Topology, hazards: [Hazard], chosen: [Size]) {
  claim every parts: List<Size> {
    if is_breaking_set(topology, hazards, chosen, parts) {
      is_further_set(topology, hazards, chosen, [], parts)
    }
  }
}
