// Which links join which nodes. Both are numbered from 0, in the order that they were added.

pub data Ends { a: Size, b: Size }

// The end that isn't `node`.
pub fn Ends.other(self, node: Size) -> Size {
  if node == @a { @b } else { @a }
}

pub type Topology {
  pub readonly links: List<Ends> = [],
  // The links that touch each node.
  pub readonly links_at: List<List<Size>> = [],
}
  claim every link, ends in @links {
    ends.a < @links_at.size
      and ends.b < @links_at.size
      and @links_at[ends.a].has(link)
      and @links_at[ends.b].has(link)
  }

  claim every node, touching in @links_at {
    every link in touching {
      link < @links.size and (@links[link].a == node or @links[link].b == node)
    }
  }

pub fn Topology.new(node_count: Size = 0) -> Topology {
  Topology { links_at: List.filled(node_count, List<Size>()) }
}

pub fn Topology.node_count(self) -> Size { @links_at.size }

pub fn Topology.add_node(edit self) { @links_at.push([]) }

pub fn Topology.add_link(edit self, a: Size, b: Size) {
  require a < @node_count(), b < @node_count()

  link = @links.size
  @links.push(Ends { a, b })
  @links_at[a].push(link)
  if b != a { @links_at[b].push(link) }
}
