// Counts routes that share no link, as in a maximum flow. A breaking set needs a link from each.

import ./topology { Topology }
import ./trail { Trail }

// Room for counting. It's kept from one count to the next and only cleared where it was used, so a
// count that finds its routes nearby doesn't pay for the rest of the network.
pub type Routes {
  // A link's heading is the node that a route crosses it to.
  headings: List<Size?>,
  crossed: List<Size> = [],
  trail: Trail,
}

pub fn Routes.new(topology: Topology) -> Routes {
  Routes { headings: List.filled(topology.links.size, none), trail: Trail(topology) }
}

// Counts the routes from any of `starts` to any goal. Returns none if there are more than `limit`.
pub fn Routes.count(
  edit self,
  topology: Topology,
  starts: [Size],
  limit: Size,
  is_goal: fn(Size) -> Bool,
) -> Size? {
  while @crossed.pop() is some(link) { @headings[link] = none }
  for count in 0..=limit {
    goal = @find_goal(topology, starts, is_goal) else return count
    @add_route(topology, goal)
  }

  none
}

// The nodes that the last search for a route came to. After a count that was within its limit,
// those are all that a further route could come to.
pub fn Routes.reached(self) -> [Size] { @trail.reached }

// Searches breadth first, so it finds the nearest. It may go back along a route, but not with one.
fn Routes.find_goal(
  edit self,
  topology: Topology,
  starts: [Size],
  is_goal: fn(Size) -> Bool,
) -> Size? {
  @trail.start_from(starts)
  var done = 0
  while @trail.reached.get(done) is some(node) {
    if is_goal(node) { return node }
    for link in topology.links_at[node] {
      neighbor = topology.links[link].other(node)
      if not @trail.has_reached(neighbor) and @headings[link] != neighbor {
        @trail.arrive(neighbor, link)
      }
    }

    done += 1
  }

  none
}

// Where the new route goes back along an old one, the two swap their tails.
fn Routes.add_route(edit self, topology: Topology, goal: Size) {
  var at = goal
  while @trail.link_into(at) is some(link) {
    @headings[link] = if @headings[link] is none { at } else { none }
    @crossed.push(link)
    at = topology.links[link].other(at)
  }
}
