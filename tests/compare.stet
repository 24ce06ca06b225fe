// Compares bounds with the truth, and with each other. The scripts in test/ import this too.

import odds { Bounds }

pub const zero = Bounds { lower: 0.0, upper: 0.0 }

// The share of a chance that rounding may cost, so that even a tiny one is right to 12 digits.
pub const rounding = 1e-12

// Whether the truth is between the bounds, or no further outside them than the slack.
pub fn holds_within(bounds: Bounds, truth: F64, slack: F64) -> Bool {
  bounds.lower - slack <= truth <= bounds.upper + slack
}

pub fn holds(bounds: Bounds, truth: F64) -> Bool { holds_within(bounds, truth, truth * rounding) }

// Whether the bounds have met at the truth. A truth of zero is allowed nothing for rounding.
pub fn is_exactly(bounds: Bounds, truth: F64) -> Bool {
  bounds.lower == bounds.upper and holds(bounds, truth)
}

// Whether each bound on its own is within a share of the truth.
pub fn is_near(bounds: Bounds, truth: F64, share: F64) -> Bool {
  bounds.lower.is_near(truth, truth * share) and bounds.upper.is_near(truth, truth * share)
}

pub fn is_inside(inner: Bounds, outer: Bounds, slack: F64 = 0.0) -> Bool {
  outer.lower - slack <= inner.lower <= inner.upper <= outer.upper + slack
}
