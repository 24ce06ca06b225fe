// Why a bridge with a chosen node beyond it disconnects the chosen nodes.

part of bridges

// Each entry is from an earlier piece, and each of the first `count` links is within a piece or is
// an entry.
spec fn is_tree(topology: Topology, piece_of: [Size], entries: [Entry?], count: Size) -> Bool {
  piece_of.size == topology.links_at.size
    and count <= topology.links.size
    and (every piece, entry in entries {
      if entry is some(found) { found.from < piece }
    })
    and every link in 0..count {
      (a, b) = (piece_of[topology.links[link].a], piece_of[topology.links[link].b])
      a == b or (max(a, b) < entries.size and entries[max(a, b)] == Entry { link, from: min(a, b) })
    }
}

// Whether a piece is `top`, or hangs from it by one or more entries.
spec fn is_beyond(entries: [Entry?], piece: Size, top: Size) -> Bool {
  decreases piece

  piece == top
    or (top < piece < entries.size
      and entries[piece] is some(entry)
      and entry.from < piece
      and is_beyond(entries, entry.from, top))
}

spec fn are_held(chosen: [Size], piece_of: [Size], entries: [Entry?], holds: [Size?]) -> Bool {
  holds.size == entries.size and every piece, held in holds {
    if held is some(node) {
      chosen.has(node) and node < piece_of.size and is_beyond(entries, piece_of[node], piece)
    }
  }
}

// What's beyond a piece is also beyond the one that it hangs from.
proof fn is_beyond_earlier(entries: [Entry?], piece: Size, top: Size) {
  require top < entries.size, is_beyond(entries, piece, top)

  claim if entries[top] is some(entry) and entry.from < top {
    is_beyond(entries, piece, entry.from)
  }

  decreases piece

  if piece != top and entries[piece] is some(entry) { is_beyond_earlier(entries, entry.from, top) }
}

// Only its entry crosses the division between what's beyond a piece and the rest.
proof fn entry_disconnects(
  topology: Topology,
  chosen: [Size],
  piece_of: [Size],
  entries: [Entry?],
  piece: Size,
  node: Size,
) {
  require is_tree(topology, piece_of, entries, topology.links.size), piece < entries.size
  require chosen.has(node), node < piece_of.size, is_beyond(entries, piece_of[node], piece)
  require chosen[0] < piece_of.size, piece_of[chosen[0]] == 0

  claim if entries[piece] is some(entry) { disconnects(topology, chosen, [entry.link]) }

  entry = entries[piece] else return
  side = piece_of.map(each => is_beyond(entries, each, piece))
  prove is_division(topology, [entry.link], side)
  prove separates_chosen(chosen, side)
}
