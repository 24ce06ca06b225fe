// Lays out a collapsed network as the steps that a sweep takes up. A link comes with the later of
// its ends, and a hazard comes just before the first of its links.

import ./draft { Node }
import ./exposure { Exposed }
import ./order { sweep_order }
import ./outages { Outages }
import ./units { Unit, Units }

// A link or a hazard of the collapsed network. A perfect link can only fall to its hazards, so it
// needs no split of its own.
pub data Step { unit: Unit, kind: Kind, is_perfect: Bool = false }

// All cases have the same frontier nodes when they come to a link, so its ends can be given by
// their positions there. The hazards are numbered in the order that they come.
pub type Kind = link(End, End) | hazard(u32)

// A node joins the back of the frontier with its first link, and leaves with its last.
pub data End { position: u32, is_chosen: Bool, is_first: Bool, is_last: Bool }

pub type Layout {
  pub readonly steps: List<Step>,
  // For each step, where its batch ends.
  pub readonly batch_ends: List<Size>,
  pub readonly outages: Outages,
}

pub fn Layout.new(nodes: [Node], exposed: [Exposed], units: Units, batch_size: Size) -> Layout {
  order = if exposed.is_empty() { sweep_order(nodes) } else { sweep_order(joined(nodes, exposed)) }
  var builder = Builder { places: places_of(nodes, exposed, order) }
  var exposed_at = Map<Size, List<Size>>()
  for at, link in exposed {
    later = if builder.is_later(link.a, link.b) { link.a } else { link.b }
    exposed_at.get_or_insert(later, []).push(at)
  }

  // The positions that come between two nodes' steps, along with the first and the last.
  var boundaries: List<Size> = [0]
  for node in order {
    for neighbor, unit in nodes[node].links {
      if not builder.is_later(neighbor, node) { builder.add_link(neighbor, node, unit) }
    }

    if exposed_at.get(node) is some(own) {
      for at in own { builder.add_exposed(exposed[at], node, units) }
    }

    boundaries.push(builder.steps.size)
  }

  var outages = Outages()
  for _, positions in builder.covers { outages.add_hazard(positions) }
  Layout {
    batch_ends: batch_ends(builder.steps.size, boundaries, batch_size),
    outages,
    steps: take builder.steps,
  }
}

// The nodes with their exposed links too. It's only for choosing an order, so any unit will do.
fn joined(nodes: [Node], exposed: [Exposed]) -> List<Node> {
  var all = copy nodes
  for link in exposed {
    all[link.a].links[link.b] = link.unit
    all[link.b].links[link.a] = link.unit
  }

  all
}

// A batch ends between two nodes' steps if it can. Otherwise a node that was about to leave the
// frontier would stay there, and multiply the cases.
fn batch_ends(step_count: Size, boundaries: [Size], batch_size: Size) -> List<Size> {
  var ends = List<Size>()
  while ends.size < step_count {
    limit = ends.size + batch_size
    boundary = boundaries[boundaries.partition_point(at => at <= limit) - 1]
    end = if boundary > ends.size { boundary } else { limit }
    ends.grow_to(end, end)
  }

  ends
}

// Where a node comes in the order, and how far its links have been laid out.
data Place { is_chosen: Bool, is_reached: Bool = false, rank: Size = 0, links_left: Size }

fn places_of(nodes: [Node], exposed: [Exposed], order: [Size]) -> List<Place> {
  var places = nodes.map(node => Place { is_chosen: node.is_chosen, links_left: node.links.size })
  for at, node in order { places[node].rank = at }
  for link in exposed {
    for node in [link.a, link.b] { places[node].links_left += 1 }
  }

  places
}

// The steps that have been laid out so far.
type Builder {
  places: List<Place>,
  steps: List<Step> = [],
  // The ranks of the frontier's nodes. They join it in order, so it can be searched by halving.
  frontier: List<u32> = [],
  // The hazards in the order that they've come, each with the positions of its links.
  covers: Map<Unit, List<Size>> = Map(),
}

fn Builder.is_later(self, node: Size, other: Size) -> Bool {
  @places[node].rank > @places[other].rank
}

// Adds a link, after those of its hazards that haven't come yet.
fn Builder.add_exposed(edit self, link: Exposed, later: Size, units: Units) {
  for hazard in link.hazards {
    if @covers.has(hazard) { continue }
    @steps.push(Step { unit: hazard, kind: :hazard(u32(@covers.size)) })
    @covers[hazard] = []
  }

  for hazard in link.hazards { @covers[hazard].push(@steps.size) }
  earlier = if link.a == later { link.b } else { link.a }
  @add_link(earlier, later, link.unit, is_perfect: units.chance(link.unit).down == 0.0)
}

fn Builder.add_link(edit self, earlier: Size, later: Size, unit: Unit, is_perfect: Bool = false) {
  from = @next_end(earlier)
  to = @next_end(later)
  @steps.push(Step { unit, kind: :link(from, to), is_perfect })
}

// Describes a node as the end of its next link.
fn Builder.next_end(edit self, node: Size) -> End {
  edit place = @places[node]
  place.links_left -= 1
  is_first = not replace(edit place.is_reached, true)
  is_last = place.links_left == 0
  if is_first { @frontier.push(u32(place.rank)) }
  position = @frontier.partition_point(earlier => earlier < place.rank)
  if is_last { _ = @frontier.remove(position) }
  End { position: u32(position), is_chosen: place.is_chosen, is_first, is_last }
}
