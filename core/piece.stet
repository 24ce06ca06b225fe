// Spreads from a node over links, to find the piece of the network that it's in.
//
// The proved check in breaks.stet has a walk of its own, so that a slip here can't change it too.

import ./topology { Topology }

pub type Piece {
  // In order of distance from the node that it was spread from.
  pub readonly nodes: List<Size>,
  is_reached: List<Bool>,
}

// `may_enter` is given a link and the node that it leads to, if that isn't in the piece yet. So it
// accepts just one link for each node.
pub fn Piece.around(topology: Topology, start: Size, may_enter: fn(Size, Size) -> Bool) -> Piece {
  var nodes: List<Size> = [start], is_reached = List.filled(topology.node_count(), false), done = 0
  nodes.reserve(topology.node_count())
  is_reached[start] = true
  while nodes.get(done) is some(node) {
    for link in topology.links_at[node] {
      neighbor = topology.links[link].other(node)
      if not is_reached[neighbor] and may_enter(link, neighbor) {
        is_reached[neighbor] = true
        nodes.push(neighbor)
      }
    }

    done += 1
  }

  Piece { nodes, is_reached }
}

pub fn Piece.has(self, node: Size) -> Bool { @is_reached[node] }
