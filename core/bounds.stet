// Lower and upper bounds on a probability.
//
// The bounds are only ever multiplied by chances and added. Those steps keep floats in order even
// as they round, so narrower bounds going in never give wider ones coming out.

import ./chance { Chance, Probability, rounded }

pub data Bounds { lower: Probability, upper: Probability }

pub fn Bounds.exactly(value: Probability) -> Bounds { Bounds { lower: value, upper: value } }

// Like a Chance, this keeps both sides, so that whichever is tiny still has all its digits.
pub data Odds { connected: Bounds, broken: Bounds }

pub const surely_connected = Odds { connected: Bounds.exactly(1.0), broken: Bounds.exactly(0.0) }
pub const surely_broken = Odds { connected: Bounds.exactly(0.0), broken: Bounds.exactly(1.0) }

pub const unknown = Odds {
  connected: Bounds { lower: 0.0, upper: 1.0 },
  broken: Bounds { lower: 0.0, upper: 1.0 },
}

// The odds for a network, given its odds when one unit is up and when that unit is down.
pub fn weigh(unit: Chance, if_up: Odds, if_down: Odds) -> Odds {
  claim if if_up.is_inside(unknown) and if_down.is_inside(unknown) { result.is_inside(unknown) }

  Odds {
    connected: weigh_bounds(unit, if_up.connected, if_down.connected),
    broken: weigh_bounds(unit, if_up.broken, if_down.broken),
  }
}

fn weigh_bounds(unit: Chance, if_up: Bounds, if_down: Bounds) -> Bounds {
  claim if if_up.lower <= if_up.upper and if_down.lower <= if_down.upper {
    result.lower <= result.upper
  } by {
    average_keeps_order(unit, if_up.lower, if_down.lower, if_up.upper, if_down.upper)
  }

  Bounds {
    lower: average(unit, if_up.lower, if_down.lower),
    upper: average(unit, if_up.upper, if_down.upper),
  }
}

fn average(unit: Chance, if_up: Probability, if_down: Probability) -> Probability {
  rounded(unit.up * if_up + unit.down * if_down)
}

// Whether the bounds are in order, and at least as narrow as the outer ones.
spec fn Bounds.is_inside(self, outer: Bounds) -> Bool {
  outer.lower <= @lower <= @upper <= outer.upper
}

pub spec fn Odds.is_inside(self, outer: Odds) -> Bool {
  @connected.is_inside(outer.connected) and @broken.is_inside(outer.broken)
}

// Learning more about either branch never loosens the odds, even by rounding.
pub proof fn weighing_never_loosens(
  unit: Chance,
  up: Odds,
  down: Odds,
  wider_up: Odds,
  wider_down: Odds,
) {
  require up.is_inside(wider_up), down.is_inside(wider_down)

  claim weigh(unit, up, down).is_inside(weigh(unit, wider_up, wider_down))

  bounds_never_loosen(unit, up.connected, down.connected, wider_up.connected, wider_down.connected)

  // The same argument holds for the other side.
  bounds_never_loosen(unit, up.broken, down.broken, wider_up.broken, wider_down.broken)
}

proof fn bounds_never_loosen(
  unit: Chance,
  up: Bounds,
  down: Bounds,
  wider_up: Bounds,
  wider_down: Bounds,
) {
  require up.is_inside(wider_up), down.is_inside(wider_down)

  claim weigh_bounds(unit, up, down).is_inside(weigh_bounds(unit, wider_up, wider_down))

  average_keeps_order(unit, wider_up.lower, wider_down.lower, up.lower, down.lower)
  average_keeps_order(unit, up.upper, down.upper, wider_up.upper, wider_down.upper)
}

proof fn average_keeps_order(
  unit: Chance,
  up: Probability,
  down: Probability,
  greater_up: Probability,
  greater_down: Probability,
) {
  require up <= greater_up, down <= greater_down

  claim average(unit, up, down) <= average(unit, greater_up, greater_down)
}
