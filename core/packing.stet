// Counts routes that share no undecided part. A breaking set needs a part from each.
//
// A risk can cover links that are far apart, so this isn't a flow, as in routes.stet. It takes the
// shortest routes one after another, and may find fewer than there could be.

import ./decisions { Decisions }
import ./topology { Topology }
import ./trail { Trail }

// Room for counting. It's only cleared where it was used, so a count that finds its routes nearby
// doesn't pay for the rest of the network.
pub type Packing {
  // How many looks at a link the latest count took.
  pub readonly looks: Int = 0,
  // The undecided parts on each route that's been found, from its goal back to its start.
  routes: List<List<Size>> = [],
  roles: List<Role>,
  trail: Trail,
  waiting: Deque<Size> = Deque(),
}

// An obstacle is on a route, and has stood in the way of the latest search for another.
type Role = unused | on_route | obstacle

pub fn Packing.new(topology: Topology, part_count: Size) -> Packing {
  Packing { roles: List.filled(part_count, Role.unused), trail: Trail(topology) }
}

// Counts the routes from `start` to any goal. Returns none if `limit` failures can't cut them all.
pub fn Packing.count(
  edit self,
  topology: Topology,
  decisions: Decisions,
  start: Size,
  limit: Size,
  is_goal: fn(Size) -> Bool,
) -> Size? {
  @looks = 0
  while @routes.pop() is some(route) {
    for part in route { @roles[part] = :unused }
  }

  for count in 0..=limit {
    goal = @find_goal(topology, decisions, start, is_goal) else return count
    route = @route_to(topology, decisions, goal)
    if route.is_empty() { return none }  // Its parts have all been spared.
    @routes.push(route)
    for each in @routes {
      for part in each { @roles[part] = :on_route }
    }
  }

  none
}

// After a count, the part of one of its routes that's the furthest on where they're hemmed in.
pub fn Packing.bottleneck(self, route: Size) -> Size {
  @routes[route].first_where(part => @roles[part] == :obstacle)
    else panic("the last search would have followed the route")
}

// Searches breadth first, but a link that can't fail adds nothing to a route's length.
fn Packing.find_goal(
  edit self,
  topology: Topology,
  decisions: Decisions,
  start: Size,
  is_goal: fn(Size) -> Bool,
) -> Size? {
  @waiting.clear()
  @trail.start_from([start])
  @waiting.push_back(start)
  while @waiting.pop_front() is some(node) {
    if is_goal(node) { return node }
    @looks += topology.links_at[node].size
    for link in topology.links_at[node] {
      neighbor = topology.links[link].other(node)
      if @trail.has_reached(neighbor) or not @can_cross(decisions, link) { continue }
      @trail.arrive(neighbor, link)
      if decisions.is_spared(link) {
        @waiting.push_front(neighbor)
      } else {
        @waiting.push_back(neighbor)
      }
    }
  }

  none
}

// Whether a link is up, and shares nothing with an earlier route. It notes what's in the way.
fn Packing.can_cross(edit self, decisions: Decisions, link: Size) -> Bool {
  if decisions.is_down(link) { return false }
  var is_free = true
  for part in decisions.parts_on[link] {
    if @roles[part] != :unused { (@roles[part], is_free) = (:obstacle, false) }
  }

  is_free
}

fn Packing.route_to(self, topology: Topology, decisions: Decisions, goal: Size) -> List<Size> {
  var parts = List<Size>(), at = goal
  while @trail.link_into(at) is some(link) {
    for part in decisions.parts_on[link] {
      if decisions.is_undecided(part) { parts.push(part) }
    }

    at = topology.links[link].other(at)
  }

  parts
}
