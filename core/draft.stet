// A network that's being simplified. Every step keeps this product the same: the chance that the
// `required` unit is up, times the chance that the chosen nodes are connected in what's left.

import ./units { Unit, Units }

pub data Node {
  is_chosen: Bool = false,
  // Whether the node has more links than the draft knows of, so that it has to stay.
  is_pinned: Bool = false,
  // The unit that leads to each neighbor.
  links: Map<Size, Unit> = Map(),
}

// A node that's been collapsed keeps its number, but has no links and isn't chosen.
pub type Draft {
  pub readonly nodes: List<Node>,
  // How many chosen nodes are still apart, including any that haven't been added yet.
  pub readonly chosen_count: Size,
  pub readonly required: Unit? = none,
}

pub type Verdict = connected | broken | undecided

pub fn Draft.new(chosen_count: Size, required: Unit? = none) -> Draft {
  Draft { nodes: [], chosen_count, required }
}

pub fn Draft.reserve(edit self, more_nodes: Size) { @nodes.reserve(more_nodes) }

pub fn Draft.add_node(edit self, is_chosen: Bool) -> ignorable Size {
  @nodes.push(Node { is_chosen })
  @nodes.size - 1
}

pub fn Draft.pin_only(edit self, pinned: [Size]) {
  for edit node in @nodes { node.is_pinned = false }
  for node in pinned { @nodes[node].is_pinned = true }
}

// Adds a link. It's collapsed at once with one that's in parallel, and a loop is dropped.
pub fn Draft.add_link(edit self, edit units: Units, a: Size, b: Size, unit: Unit) {
  if a == b { return }
  combined = if @nodes[a].links.get(b) is some(other) {
    units.make(:either(min(unit, other), max(unit, other)))
  } else {
    unit
  }

  @nodes[a].links[b] = combined
  @nodes[b].links[a] = combined
}

pub fn Draft.remove_link(edit self, a: Size, b: Size) {
  @nodes[a].links.swap_remove(b)
  @nodes[b].links.swap_remove(a)
}

// Makes two nodes into one, as when the link between them is known to be up. Pins aren't moved.
pub fn Draft.merge(edit self, edit units: Units, from: Size, into: Size) {
  require from != into

  for neighbor, unit in replace(edit @nodes[from].links, Map()) {
    @nodes[neighbor].links.swap_remove(from)
    @add_link(edit units, into, neighbor, unit)
  }

  @move_choice(from, into)
}

// Collapses dead ends and links in series, until the outcome is known or there are none left.
pub fn Draft.collapse(edit self, edit units: Units) -> Verdict {
  var waiting = List.filled_by(@nodes.size, node => Size(node))
  while @chosen_count > 1 and waiting.pop() is some(node) {
    if @nodes[node].is_pinned { continue }
    match @nodes[node].links.size {
      0 => if @nodes[node].is_chosen { return :broken }
      1 => @collapse_dead_end(edit units, node, edit waiting)
      2 => @collapse_series(edit units, node, edit waiting)
      else => {}
    }
  }

  if @chosen_count > 1 { :undecided } else { :connected }
}

// A chosen node with one link needs that link, and its neighbor then stands in for it.
fn Draft.collapse_dead_end(edit self, edit units: Units, node: Size, edit waiting: List<Size>) {
  (neighbor, unit) = @link_at(node, 0)
  @remove_link(node, neighbor)
  waiting.push(neighbor)
  if not @nodes[node].is_chosen { return }

  @add_required(edit units, unit)
  if not @nodes[neighbor].is_chosen {
    // A chosen node that's in series with the neighbor may now have a chosen node on each side.
    for next, _ in @nodes[neighbor].links { waiting.push(next) }
  }

  @move_choice(node, neighbor)
}

// Replaces a node and its two links with one link. A chosen node can only go if both its neighbors
// are chosen too. It then needs one of its links, and joins its neighbors if it has both.
fn Draft.collapse_series(edit self, edit units: Units, node: Size, edit waiting: List<Size>) {
  (a, to_a) = @link_at(node, 0)
  (b, to_b) = @link_at(node, 1)
  (first, second) = (min(to_a, to_b), max(to_a, to_b))
  is_chosen = @nodes[node].is_chosen
  if is_chosen and not (@nodes[a].is_chosen and @nodes[b].is_chosen) { return }

  if is_chosen {
    any_up = units.make(:either(first, second))
    @add_required(edit units, any_up)
    @move_choice(node, a)
  }

  through =
    units.make(if is_chosen { :both_given_either(first, second) } else { :both(first, second) })
  @remove_link(node, a)
  @remove_link(node, b)
  @add_link(edit units, a, b, through)
  waiting.extend([a, b])
}

fn Draft.link_at(self, node: Size, position: Size) -> (Size, Unit) {
  (@nodes[node].links.key_at(position), @nodes[node].links.value_at(position))
}

pub fn Draft.add_required(edit self, edit units: Units, unit: Unit) {
  @required = if @required is some(earlier) { units.make(:both(earlier, unit)) } else { unit }
}

// Lets `to` stand in for `from`, if that's chosen, now that the two are known to be connected.
pub fn Draft.move_choice(edit self, from: Size, to: Size) {
  if not @nodes[from].is_chosen { return }
  if @nodes[to].is_chosen { @chosen_count -= 1 }
  @nodes[from].is_chosen = false
  @nodes[to].is_chosen = true
}
