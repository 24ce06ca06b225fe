// Counts routes that share no undecided part. A breaking set needs a part from each.
//
// A risk can cover links that are far apart, so this isn't a flow, as in routes.stet. It takes the
// shortest routes one after another, and may find fewer than there could be.

import ./topology { Topology }

// What a search for breaking sets has decided about a part.
pub type Fate = undecided | failed | spared

// `cut_at` has an undecided part on one of the routes, at a place where they're hemmed in.
pub type Verdict = too_many_routes | no_route | cut_at(Size)

// Room for counting. It's only cleared where it was used, so a count that finds its routes nearby
// doesn't pay for the rest of the network.
pub type Packing {
  // For each link, the parts that take it down.
  pub readonly parts_on: List<List<Size>>,
  pub fates: List<Fate>,
  // The parts that the routes so far have used, from each one's start to its goal.
  used: List<Size> = [],
  position_in_used: List<Size?>,
  // The last position in `used` that has stood in the way of the latest search.
  obstacle: Size = 0,
  arrivals: List<Arrival>,
  reached: List<Size> = [],
}

type Arrival = not_yet | start | by(Size)

pub fn Packing.new(
  topology: Topology,
  take parts_on: List<List<Size>>,
  part_count: Size,
) -> Packing {
  Packing {
    parts_on,
    fates: List.filled(part_count, Fate.undecided),
    position_in_used: List.filled(part_count, none),
    arrivals: List.filled(topology.node_count(), Arrival.not_yet),
  }
}

// Says whether `limit` more failures might cut off `start` from every goal.
pub fn Packing.judge(
  edit self,
  topology: Topology,
  start: Size,
  limit: Size,
  is_goal: fn(Size) -> Bool,
) -> Verdict {
  while @used.pop() is some(part) { @position_in_used[part] = none }
  for count in 0..=limit {
    goal = @find_goal(topology, start, is_goal)
      else return if count == 0 { :no_route } else { :cut_at(@used[@obstacle]) }

    // A route whose parts are all spared can't be cut at all.
    before = @used.size
    @use_route(topology, goal)
    if @used.size == before { break }
  }

  :too_many_routes
}

// Searches breadth first, but a link that can't fail adds nothing to a route's length.
fn Packing.find_goal(
  edit self,
  topology: Topology,
  start: Size,
  is_goal: fn(Size) -> Bool,
) -> Size? {
  while @reached.pop() is some(node) { @arrivals[node] = :not_yet }
  var waiting = Deque<Size>()
  (@arrivals[start], @obstacle) = (:start, 0)
  @reached.push(start)
  waiting.push_back(start)
  while waiting.pop_front() is some(node) {
    if is_goal(node) { return node }
    for link in topology.links_at[node] {
      neighbor = topology.links[link].other(node)
      if @arrivals[neighbor] is not :not_yet or not @can_cross(link) { continue }
      @arrivals[neighbor] = :by(link)
      @reached.push(neighbor)
      if @is_spared(link) { waiting.push_front(neighbor) } else { waiting.push_back(neighbor) }
    }
  }

  none
}

// Whether every part that could take a link down has been spared.
pub fn Packing.is_spared(self, link: Size) -> Bool {
  @parts_on[link].all(part => @fates[part] == :spared)
}

// Whether a link is up, and shares nothing with an earlier route. It notes what's in the way.
fn Packing.can_cross(edit self, link: Size) -> Bool {
  var is_free = true, obstacle = @obstacle
  for part in @parts_on[link] {
    if @fates[part] == :failed { return false }
    if @position_in_used[part] is some(position) {
      (is_free, obstacle) = (false, max(obstacle, position))
    }
  }

  @obstacle = obstacle
  is_free
}

fn Packing.use_route(edit self, topology: Topology, goal: Size) {
  var links = List<Size>(), at = goal
  while @arrivals[at] is :by(link) {
    links.push(link)
    at = topology.links[link].other(at)
  }

  for _, link in reverse links {
    for part in @parts_on[link] {
      if @fates[part] == :undecided and @position_in_used[part] is none {
        @position_in_used[part] = @used.size
        @used.push(part)
      }
    }
  }
}
