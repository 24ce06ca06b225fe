// Lists the network's nodes that have been reached and still have links ahead, oldest first, and
// says which of a case's nodes each has been merged into.
//
// In a dependable network nearly all are merged into the same one, so they're stored as runs. That
// keeps a case small even if thousands of nodes are on its frontier.

pub data Run { node: u32, count: u32 }

// No run is empty, and no two neighbors have the same node, so equal frontiers compare as equal.
pub type Frontier { pub readonly runs: List<Run> = [] }

pub Frontier is Equal

pub fn Frontier.new() -> Frontier { Frontier {} }

pub fn Frontier.push(edit self, node: u32, count: u32 = 1) {
  if edit @runs.last() is some(last) and last.node == node {
    last.count += count
  } else {
    @runs.push(Run { node, count })
  }
}

pub fn Frontier.node_at(self, position: Size) -> u32 { @runs[@run_at(position)].node }

pub fn Frontier.remove(edit self, position: Size) {
  at = @run_at(position)
  @runs[at].count -= 1
  if @runs[at].count > 0 { return }
  _ = @runs.remove(at)
  if 0 < at < @runs.size and @runs[at - 1].node == @runs[at].node {
    joined = @runs.remove(at)
    @runs[at - 1].count += joined.count
  }
}

pub fn Frontier.renumbered(self, new_number: fn(u32) -> u32) -> Frontier {
  var frontier = Frontier()
  for run in @runs { frontier.push(new_number(run.node), run.count) }
  frontier
}

fn Frontier.run_at(self, position: Size) -> Size {
  var end = 0
  for at, run in @runs {
    end += run.count
    if position < end { return at }
  }

  panic("the position is on the frontier")
}
