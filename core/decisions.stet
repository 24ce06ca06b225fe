// Keeps what a search for breaking sets has decided about each part, and the order that it did so
// in, so that it can go back.

import ./hazard { Hazard }
import ./numbering { hazard_part, part_count }
import ./topology { Topology }

type Fate = undecided | failed | spared

pub type Decisions {
  // For each link, the parts that take it down. Its own part is the first.
  pub readonly parts_on: List<List<Size>>,
  fates: List<Fate>,
  // The parts whose decisions can be taken back, in order, and those of them that have failed.
  pub readonly decided: List<Size> = [],
  pub readonly failed: List<Size> = [],
}

pub fn Decisions.new(topology: Topology, hazards: [Hazard]) -> Decisions {
  var parts_on: List<List<Size>> = List.filled_by(topology.links.size, link => [Size(link)])
  for at, hazard in hazards {
    for link in hazard.links_down(topology) { parts_on[link].push(hazard_part(topology, at)) }
  }

  Decisions { parts_on, fates: List.filled(part_count(topology, hazards), Fate.undecided) }
}

// Spares a part for good, so that it's in none of the sets that are found from now on.
pub fn Decisions.rule_out(edit self, part: Size) { @fates[part] = :spared }

pub fn Decisions.try_failing(edit self, part: Size) {
  @fates[part] = :failed
  @decided.push(part)
  @failed.push(part)
}

// Goes back to the latest part that failed, and spares it instead. If there's none, every choice
// has been tried, so it takes back all of them and returns false.
pub fn Decisions.spare_latest(edit self) -> Bool {
  latest = @failed.pop()
  while @decided.last() is some(part) and part != latest {
    @fates[part] = :undecided
    _ = @decided.pop()
  }

  @fates[latest else return false] = :spared
  true
}

// Takes back every decision, apart from the parts that have been ruled out.
pub fn Decisions.undo(edit self) {
  while @decided.pop() is some(part) { @fates[part] = :undecided }
  @failed.clear()
}

pub fn Decisions.is_undecided(self, part: Size) -> Bool { @fates[part] == :undecided }

// Whether every part that could take a link down has been spared.
pub fn Decisions.is_spared(self, link: Size) -> Bool {
  @parts_on[link].all(part => @fates[part] == :spared)
}

pub fn Decisions.is_down(self, link: Size) -> Bool {
  @parts_on[link].any(part => @fates[part] == :failed)
}

// Whether a link would still be down if one part were mended.
pub fn Decisions.is_down_without(self, link: Size, mended: Size) -> Bool {
  @parts_on[link].any(part => part != mended and @fates[part] == :failed)
}
