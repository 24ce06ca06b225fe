// Why a breaking set of what's left of the network is a further set of the whole one.

part of window

// Whether `left` is the network with a loop in place of each link that's down.
spec fn is_left(topology: Topology, hazards: [Hazard], out: [Size], left: Topology) -> Bool {
  left.links_at.size == topology.links_at.size
    and left.links.size == topology.links.size
    and every link, ends in topology.links {
      left.links[link].a == ends.a
        and left.links[link].b
          == if is_down(topology, hazards, out, link) { ends.a } else { ends.b }
    }
}

// Failures break what's left exactly when they break the network along with the parts that are out.
proof fn breaks_alike(
  topology: Topology,
  hazards: [Hazard],
  chosen: [Size],
  out: [Size],
  left: Topology,
  failed: [Size],
) {
  require is_left(topology, hazards, out, left)
  require every part in out { not is_fatal(topology, hazards, chosen, part) }

  claim breaks(left, hazards, chosen, failed) == breaks(topology, hazards, chosen, out + failed)

  prove every link in 0..topology.links.size {
    is_down(topology, hazards, out + failed, link)
      == (is_down(topology, hazards, out, link) or is_down(left, hazards, failed, link))
  }
}

proof fn set_carries_over(
  topology: Topology,
  hazards: [Hazard],
  chosen: [Size],
  out: [Size],
  left: Topology,
  parts: [Size],
) {
  require is_left(topology, hazards, out, left), is_breaking_set(left, hazards, chosen, parts)
  require every part in out { not is_fatal(topology, hazards, chosen, part) }

  claim is_further_set(topology, hazards, chosen, out, parts)

  breaks_alike(topology, hazards, chosen, out, left, parts)
  prove every fewer: List<Size> {
    if is_fewer(fewer, parts) { not breaks(topology, hazards, chosen, out + fewer) }
  } by {
    breaks_alike(topology, hazards, chosen, out, left, fewer)
  }
}

// A part that's out would be one to spare.
proof fn has_nothing_out(
  topology: Topology,
  hazards: [Hazard],
  chosen: [Size],
  out: [Size],
  parts: [Size],
) {
  require is_further_set(topology, hazards, chosen, out, parts)

  claim every part in parts { not out.has(part) }

  spec rest = parts.filter(part => not out.has(part))
  prove every part in out + parts { (out + rest).has(part) }
  prove breaks(topology, hazards, chosen, out + rest)
  prove not is_fewer(rest, parts)
}

pub proof fn with_nothing_out(topology: Topology, hazards: [Hazard], chosen: [Size]) {
  claim every parts: List<Size> {
    if is_breaking_set(topology, hazards, chosen, parts) {
      is_further_set(topology, hazards, chosen, [], parts)
    }
  }
}
