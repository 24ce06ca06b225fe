// The chance that one link, or a group of links, is up and that it's down.

pub type Probability = F64 where 0.0 <= it <= 1.0

// Both figures are kept, and neither is worked out from the other once links are combined. A float
// can't tell 1 - 1e-20 from 1, so subtracting would lose the rare failures that matter most.
pub data Chance { up: Probability, down: Probability }

pub fn Chance.of_working(up: Probability) -> Chance { Chance { up, down: 1.0 - up } }

pub fn Chance.of_failing(down: Probability) -> Chance { Chance { up: 1.0 - down, down } }
