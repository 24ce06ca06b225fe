// Records how a search for a route came to each node, so that the route can be followed back.

import ./topology { Topology }

// It's kept from one search to the next and only cleared where it was used, so a search that finds
// its goal nearby doesn't pay for the rest of the network.
pub type Trail {
  arrivals: List<Arrival>,
  // The nodes that the latest search came to, in order.
  pub readonly reached: List<Size> = [],
}

type Arrival = not_yet | start | by(Size)

pub fn Trail.new(topology: Topology) -> Trail {
  Trail { arrivals: List.filled(topology.node_count(), Arrival.not_yet) }
}

// Forgets the latest search, and begins another.
pub fn Trail.start_from(edit self, starts: [Size]) {
  for node in @reached { @arrivals[node] = :not_yet }
  @reached.clear()
  for node in starts { @arrivals[node] = :start }
  @reached.extend(starts)
}

pub fn Trail.has_reached(self, node: Size) -> Bool { @arrivals[node] is not :not_yet }

pub fn Trail.arrive(edit self, node: Size, link: Size) {
  @arrivals[node] = :by(link)
  @reached.push(node)
}

// The link that the search came to a node by, or none if it started there.
pub fn Trail.link_into(self, node: Size) -> Size? {
  if @arrivals[node] is :by(link) { link } else { none }
}
