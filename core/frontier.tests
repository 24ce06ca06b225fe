type Node = u32 where it < 3
type Step = push(Node) | remove(u8) | merge(Node, Node)

test "a frontier agrees with a plain list, whatever its history" (steps: List<Step>) {
  var frontier = Frontier(), model = List<u32>()
  for step in steps {
    match step {
      :push(node) => {
        frontier.push(node)
        model.push(node)
      }
      :remove(pick) => if not model.is_empty() {
        frontier.remove(Int(pick) % model.size)
        _ = model.remove(Int(pick) % model.size)
      }
      :merge(from, into) => {
        frontier = frontier.renumbered(node => if node == from { into } else { node })
        model = model.map(node => if node == from { into } else { node })
      }
    }

    var fresh = Frontier()
    for position, node in model {
      expect frontier.node_at(position) == node
      fresh.push(node)
    }

    expect frontier == fresh
  }
}
