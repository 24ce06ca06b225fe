// Finds the links that disconnect the chosen nodes on their own. A window can leave as many of
// those as there are nodes, so they're found and checked together, and not in a pass for each.
//
// Without its bridges, a network falls into pieces, and the bridges join those in a tree. A bridge
// matters if there's a chosen node beyond it, as seen from the first chosen node.

part proofs/bridges

import graph { UnionFind }
import ./breaks { disconnects, is_division, separates_chosen }
import ./piece { Piece }
import ./topology { Topology }

// The one link by which a piece hangs from an earlier one.
data Entry { link: Size, from: Size }

pub fn breaking_bridges(topology: Topology, chosen: [Size]) -> List<Size> {
  require chosen.all(node => node < topology.node_count())

  claim every link in result { disconnects(topology, chosen, [link]) }

  root = chosen.first() else return []
  piece_of = pieces(topology, root)
  if piece_of.size != topology.node_count() or piece_of[root] != 0 {
    panic("the root's piece is first")
  }

  entries = entries_of(topology, piece_of)

  // For each piece, a chosen node that's in it or beyond it.
  var holds = List<Size?>.filled(entries.size, none), found = List<Size>()
  for node in chosen { holds[piece_of[node]] = node }

  for piece in reverse 0..entries.size {
    invariant are_held(chosen, piece_of, entries, holds)

    entry = entries[piece] else continue
    node = holds[piece] else continue
    proof {
      entry_disconnects(topology, chosen, piece_of, entries, piece, node)
      is_beyond_earlier(entries, piece_of[node], piece)
    }

    found.push(entry.link)
    holds[entry.from] = node
  }

  found
}

// Checks that the pieces form a tree, and returns how each hangs in it.
fn entries_of(topology: Topology, piece_of: [Size]) -> List<Entry?> {
  require piece_of.size == topology.node_count()

  claim is_tree(topology, piece_of, result, topology.links.size)

  var entries = List<Entry?>.filled(piece_of.size, none)
  for link, ends in topology.links {
    // No entry is overwritten, so the links so far stay accounted for.
    invariant is_tree(topology, piece_of, entries, link)

    (a, b) = (piece_of[ends.a], piece_of[ends.b])
    if a == b { continue }
    if entries[max(a, b)] is not none { panic("a piece hangs by one link") }
    entries[max(a, b)] = Entry { link, from: min(a, b) }
  }

  entries
}

// Numbers each node's piece, so that a piece comes after the one that it hangs from. It's the
// root's if the root can't reach it.
fn pieces(topology: Topology, root: Size) -> List<Size> {
  // The nodes are ranked breadth first, and each is entered from one of a lower rank.
  var ranks = List<Size>.filled(topology.node_count(), 0), entries: List<Entry?> = [none]
  _ = Piece.around(topology, root, (link, node) => {
    ranks[node] = entries.size
    entries.push(Entry { link, from: ranks[topology.links[link].other(node)] })
    true
  })

  // Any other link closes a circuit, which is all in one piece. A piece's number is its lowest
  // rank.
  var joined = UnionFind()
  for link, ends in topology.links {
    (a, b) = (ranks[ends.a], ranks[ends.b])
    if entries[max(a, b)]?.link == link { continue }
    while joined.find(a) != joined.find(b) {
      later = max(joined.find(a), joined.find(b))
      _ = joined.union(later, entries[later]?.from else panic("only the root has no entry"))
    }
  }

  ranks.map(rank => joined.find(rank))
}
