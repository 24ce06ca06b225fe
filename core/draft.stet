// A network that's being simplified. Every step keeps this product the same: the chance that the
// `required` part is up, times the chance that the chosen nodes are connected in what's left.

import ./parts { Part, Parts }

pub data Node {
  is_chosen: Bool = false,
  // Whether the node has more links than the draft knows of, so that it has to stay.
  is_pinned: Bool = false,
  // The part that leads to each neighbor.
  links: Map<Size, Part> = Map(),
}

// A node that's been collapsed keeps its number, but has no links and isn't chosen.
pub type Draft {
  pub readonly nodes: List<Node>,
  // How many chosen nodes are still apart, including any that haven't been added yet.
  pub readonly chosen_count: Size,
  pub readonly required: Part? = none,
}

pub type Verdict = connected | broken | undecided

pub fn Draft.new(chosen_count: Size, required: Part? = none) -> Draft {
  Draft { nodes: [], chosen_count, required }
}

pub fn Draft.reserve(edit self, more_nodes: Size) { @nodes.reserve(more_nodes) }

pub fn Draft.add_node(edit self, is_chosen: Bool) -> ignorable Size {
  @nodes.push(Node { is_chosen })
  @nodes.size - 1
}

pub fn Draft.pin_only(edit self, pinned: [Size]) {
  for edit node in @nodes { node.is_pinned = false }
  for node in pinned { @nodes[node].is_pinned = true }
}

// Adds a link. It's collapsed at once with one that's in parallel, and a loop is dropped.
pub fn Draft.add_link(edit self, edit parts: Parts, a: Size, b: Size, part: Part) {
  if a == b { return }
  combined = if @nodes[a].links.get(b) is some(other) {
    parts.make(:either(min(part, other), max(part, other)))
  } else {
    part
  }

  @nodes[a].links[b] = combined
  @nodes[b].links[a] = combined
}

pub fn Draft.remove_link(edit self, a: Size, b: Size) {
  @nodes[a].links.swap_remove(b)
  @nodes[b].links.swap_remove(a)
}

// Makes two nodes into one, as when the link between them is known to be up. Pins aren't moved.
pub fn Draft.merge(edit self, edit parts: Parts, from: Size, into: Size) {
  require from != into

  for neighbor, part in replace(edit @nodes[from].links, Map()) {
    @nodes[neighbor].links.swap_remove(from)
    @add_link(edit parts, into, neighbor, part)
  }

  @move_choice(from, into)
}

// Collapses dead ends and links in series, until the outcome is known or there are none left.
pub fn Draft.collapse(edit self, edit parts: Parts) -> Verdict {
  var waiting = List.filled_by(@nodes.size, node => Size(node))
  while @chosen_count > 1 and waiting.pop() is some(node) {
    if @nodes[node].is_pinned { continue }
    match @nodes[node].links.size {
      0 => if @nodes[node].is_chosen { return :broken }
      1 => @collapse_dead_end(edit parts, node, edit waiting)
      2 => @collapse_series(edit parts, node, edit waiting)
      else => {}
    }
  }

  if @chosen_count > 1 { :undecided } else { :connected }
}

// A chosen node with one link needs that link, and its neighbor then stands in for it.
fn Draft.collapse_dead_end(edit self, edit parts: Parts, node: Size, edit waiting: List<Size>) {
  (neighbor, part) = @link_at(node, 0)
  @remove_link(node, neighbor)
  waiting.push(neighbor)
  if not @nodes[node].is_chosen { return }

  @add_required(edit parts, part)
  if not @nodes[neighbor].is_chosen {
    // A chosen node that's in series with the neighbor may now have a chosen node on each side.
    for next, _ in @nodes[neighbor].links { waiting.push(next) }
  }

  @move_choice(node, neighbor)
}

// Replaces a node and its two links with one link. A chosen node can only go if both its neighbors
// are chosen too. It then needs one of its links, and joins its neighbors if it has both.
fn Draft.collapse_series(edit self, edit parts: Parts, node: Size, edit waiting: List<Size>) {
  (a, to_a) = @link_at(node, 0)
  (b, to_b) = @link_at(node, 1)
  (first, second) = (min(to_a, to_b), max(to_a, to_b))
  is_chosen = @nodes[node].is_chosen
  if is_chosen and not (@nodes[a].is_chosen and @nodes[b].is_chosen) { return }

  if is_chosen {
    any_up = parts.make(:either(first, second))
    @add_required(edit parts, any_up)
    @move_choice(node, a)
  }

  through =
    parts.make(if is_chosen { :both_given_either(first, second) } else { :both(first, second) })
  @remove_link(node, a)
  @remove_link(node, b)
  @add_link(edit parts, a, b, through)
  waiting.extend([a, b])
}

fn Draft.link_at(self, node: Size, position: Size) -> (Size, Part) {
  (@nodes[node].links.key_at(position), @nodes[node].links.value_at(position))
}

pub fn Draft.add_required(edit self, edit parts: Parts, part: Part) {
  @required = if @required is some(earlier) { parts.make(:both(earlier, part)) } else { part }
}

// Lets `to` stand in for `from`, if that's chosen, now that the two are known to be connected.
pub fn Draft.move_choice(edit self, from: Size, to: Size) {
  if not @nodes[from].is_chosen { return }
  if @nodes[to].is_chosen { @chosen_count -= 1 }
  @nodes[from].is_chosen = false
  @nodes[to].is_chosen = true
}
