// The chance that one link, or a group of links, is up and that it's down.

pub type Probability = F64 where 0.0 <= it <= 1.0

// Both figures are kept, and neither is worked out from the other once links are combined. A float
// can't tell 1 - 1e-20 from 1, so subtracting would lose the rare failures that matter most.
pub data Chance { up: Probability, down: Probability }

pub fn Chance.of_working(up: Probability) -> Chance { Chance { up, down: 1.0 - up } }

pub fn Chance.of_failing(down: Probability) -> Chance { Chance { up: 1.0 - down, down } }

// The chance that both of two independent links are up, as links in series need.
pub fn both(a: Chance, b: Chance) -> Chance {
  Chance { up: a.up * b.up, down: rounded(a.down + a.up * b.down) }
}

// The chance that at least one of them is up, as links in parallel need.
pub fn either(a: Chance, b: Chance) -> Chance {
  Chance { up: rounded(a.up + a.down * b.up), down: a.down * b.down }
}

// The chance that both are up, when it's known that at least one is.
pub fn both_given_either(a: Chance, b: Chance) -> Chance {
  any_up = either(a, b).up
  if any_up == 0.0 { return Chance.of_working(0.0) }
  just_one_up = a.up * b.down + a.down * b.up

  // The larger chance is divided first, since the two may multiply to less than a float can hold.
  both_up = max(a.up, b.up) / any_up * min(a.up, b.up)
  Chance { up: rounded(both_up), down: rounded(just_one_up / any_up) }
}

// Takes a figure that's a probability on paper, but that rounding may have carried just past 1.
pub fn rounded(number: F64) -> Probability {
  if number > 1.0 { 1.0 } else { number }
}
