// Lower and upper bounds on a probability.
//
// The bounds are only ever multiplied by chances and added. Those steps keep floats in order even
// as they round, so narrower bounds going in never give wider ones coming out.

import ./chance { Chance, Probability, rounded }

pub data Bounds { lower: Probability, upper: Probability }

pub fn Bounds.exactly(value: Probability) -> Bounds { Bounds { lower: value, upper: value } }

// Like a Chance, this keeps both sides, so that whichever is tiny still has all its digits.
pub data Odds { connected: Bounds, broken: Bounds }

pub const surely_connected = Odds { connected: Bounds.exactly(1.0), broken: Bounds.exactly(0.0) }
pub const surely_broken = Odds { connected: Bounds.exactly(0.0), broken: Bounds.exactly(1.0) }

pub const unknown = Odds {
  connected: Bounds { lower: 0.0, upper: 1.0 },
  broken: Bounds { lower: 0.0, upper: 1.0 },
}

// The odds for a network, given its odds when one part is up and when that part is down.
pub fn weigh(part: Chance, if_up: Odds, if_down: Odds) -> Odds {
  Odds {
    connected: weigh_bounds(part, if_up.connected, if_down.connected),
    broken: weigh_bounds(part, if_up.broken, if_down.broken),
  }
}

fn weigh_bounds(part: Chance, if_up: Bounds, if_down: Bounds) -> Bounds {
  Bounds {
    lower: average(part, if_up.lower, if_down.lower),
    upper: average(part, if_up.upper, if_down.upper),
  }
}

fn average(part: Chance, if_up: Probability, if_down: Probability) -> Probability {
  rounded(part.up * if_up + part.down * if_down)
}
