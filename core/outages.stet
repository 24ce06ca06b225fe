// An outage is the links that a hazard which has struck has yet to take down, by their positions in
// a sweep. Equal outages have one number whichever hazard they came from, so their cases can meet.

// The next link, and the outage that's left after it.
data Outage { position: Size, rest: u32? }

pub type Outages {
  all: Map<Outage, ()> = Map(),
  // The outage that each of the sweep's hazards starts.
  starts: List<u32> = [],
}

pub fn Outages.new() -> Outages { Outages {} }

// Adds the sweep's next hazard, which takes down the links at these rising positions.
pub fn Outages.add_hazard(edit self, positions: [Size]) {
  var rest: u32? = none
  for _, position in reverse positions {
    rest = u32(@all.position_or_insert(Outage { position, rest }, ()))
  }

  @starts.push(rest else panic("a hazard in a sweep has a link"))
}

// Adds the outage of a hazard that has struck to those of a case.
pub fn Outages.strike(self, edit current: List<u32>, hazard: u32) {
  current = in_order(current + [@starts[hazard]])
}

// Moves a case's outages on past a position, and returns whether one takes down the link there.
pub fn Outages.pass(self, edit current: List<u32>, position: Size) -> Bool {
  if not current.any(number => @all.key_at(number).position == position) { return false }
  current = in_order(current.filter_map(number => {
    outage = @all.key_at(number)
    if outage.position == position { outage.rest } else { number }
  }))

  true
}

// A case lists its outages in order and each once, so that equal cases compare as equal.
fn in_order(take outages: List<u32>) -> List<u32> {
  outages.sort()
  outages.dedup()
  outages
}
