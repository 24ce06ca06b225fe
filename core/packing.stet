// Counts routes that share no undecided part. A breaking set needs a part from each.
//
// A risk can cover links that are far apart, so this isn't a flow, as in routes.stet. It takes the
// shortest routes one after another, and may find fewer than there could be.

import ./topology { Topology }

// What a search for breaking sets has decided about a part.
pub type Fate = undecided | failed | spared

// Room for counting. It's only cleared where it was used, so a count that finds its routes nearby
// doesn't pay for the rest of the network.
pub type Packing {
  // For each link, the parts that take it down.
  pub readonly parts_on: List<List<Size>>,
  pub fates: List<Fate>,
  // How many looks at a link a search has taken, or the like, so that two searches can take turns.
  pub work: Int = 0,
  // The undecided parts on each route that's been found, from its goal back to its start.
  routes: List<List<Size>> = [],
  roles: List<Role>,
  arrivals: List<Arrival>,
  reached: List<Size> = [],
}

// An obstacle is on a route, and has stood in the way of the latest search for another.
type Role = unused | on_route | obstacle

type Arrival = not_yet | start | by(Size)

pub fn Packing.new(
  topology: Topology,
  take parts_on: List<List<Size>>,
  part_count: Size,
) -> Packing {
  Packing {
    parts_on,
    fates: List.filled(part_count, Fate.undecided),
    roles: List.filled(part_count, Role.unused),
    arrivals: List.filled(topology.node_count(), Arrival.not_yet),
  }
}

// Counts the routes from `start` to any goal. Returns none if `limit` failures can't cut them all.
pub fn Packing.count(
  edit self,
  topology: Topology,
  start: Size,
  limit: Size,
  is_goal: fn(Size) -> Bool,
) -> Size? {
  while @routes.pop() is some(route) {
    for part in route { @roles[part] = :unused }
  }

  for count in 0..=limit {
    goal = @find_goal(topology, start, is_goal) else return count
    route = @route_to(topology, goal)
    if route.is_empty() { return none }  // Its parts have all been spared.
    @routes.push(route)
    for each in @routes {
      for part in each { @roles[part] = :on_route }
    }
  }

  none
}

// After a count, the part of one of its routes that's the furthest on where they're hemmed in.
pub fn Packing.bottleneck(self, route: Size) -> Size {
  @routes[route].first_where(part => @roles[part] == :obstacle)
    else panic("the last search would have followed the route")
}

// Searches breadth first, but a link that can't fail adds nothing to a route's length.
fn Packing.find_goal(
  edit self,
  topology: Topology,
  start: Size,
  is_goal: fn(Size) -> Bool,
) -> Size? {
  while @reached.pop() is some(node) { @arrivals[node] = :not_yet }
  var waiting = Deque<Size>()
  @arrivals[start] = :start
  @reached.push(start)
  waiting.push_back(start)
  while waiting.pop_front() is some(node) {
    if is_goal(node) { return node }
    @work += topology.links_at[node].size
    for link in topology.links_at[node] {
      neighbor = topology.links[link].other(node)
      if @arrivals[neighbor] is not :not_yet or not @can_cross(link) { continue }
      @arrivals[neighbor] = :by(link)
      @reached.push(neighbor)
      if @is_spared(link) { waiting.push_front(neighbor) } else { waiting.push_back(neighbor) }
    }
  }

  none
}

// Whether every part that could take a link down has been spared.
pub fn Packing.is_spared(self, link: Size) -> Bool {
  @parts_on[link].all(part => @fates[part] == :spared)
}

pub fn Packing.is_down(self, link: Size) -> Bool {
  @parts_on[link].any(part => @fates[part] == :failed)
}

// Whether a link would still be down if one part were mended.
pub fn Packing.is_down_without(self, link: Size, mended: Size) -> Bool {
  @parts_on[link].any(part => part != mended and @fates[part] == :failed)
}

// Whether a link is up, and shares nothing with an earlier route. It notes what's in the way.
fn Packing.can_cross(edit self, link: Size) -> Bool {
  if @is_down(link) { return false }
  var is_free = true
  for part in @parts_on[link] {
    if @roles[part] != :unused { (@roles[part], is_free) = (:obstacle, false) }
  }

  is_free
}

fn Packing.route_to(self, topology: Topology, goal: Size) -> List<Size> {
  var parts = List<Size>(), at = goal
  while @arrivals[at] is :by(link) {
    for part in @parts_on[link] {
      if @fates[part] == :undecided { parts.push(part) }
    }

    at = topology.links[link].other(at)
  }

  parts
}
