// A slow and obvious version of the package, written from the spec. It tries every combination of
// links being up and down, and calls nothing of the package's.

import random

// Both chances are kept, since 1 minus the larger one loses the smaller one's digits.
pub data Wire { a: Size, b: Size, up: F64, down: F64 }
pub data Sample { node_count: Size, wires: List<Wire>, chosen: List<Size> }

// Makes a small network. It may have loops, parallel links, islands, and links that are perfect or
// dead, and any number of its nodes may be chosen, some of them twice.
pub fn sample(seed: u64) -> Sample {
  var rng = random.new(seed), wires = List<Wire>(), chosen = List<Size>()
  is_tidy = rng.chance(0.6)
  node_count = Size(if is_tidy { rng.between(4, 7) } else { rng.between(1, 7) })
  link_count = if is_tidy { rng.between(7, 11) } else { rng.between(0, 10) }
  for _ in 0..60 {
    (a, b) = (Size(rng.below(node_count)), Size(rng.below(node_count)))
    is_untidy = a >= b or wires.any(wire => wire.a == a and wire.b == b)
    if wires.size == link_count or (is_tidy and is_untidy) { continue }
    up = match rng.below(if is_tidy { 40 } else { 10 }) {
      0 => 0.0
      1 => 1.0
      2..=4 => 0.9
      else => rng.float()
    }

    wires.push(Wire { a, b, up, down: 1.0 - up })
  }

  for _ in 0..rng.between(if is_tidy { 2 } else { 0 }, 6) { chosen.push(rng.below(node_count)) }
  Sample { node_count, wires, chosen }
}

// Makes a small network like `sample`, in which links are very dependable, or very poor, or some of
// each among ordinary ones. No product of its chances is too small for a float.
pub fn extreme_sample(seed: u64) -> Sample {
  var network = sample(seed), rng = random.new(~seed)
  (dependable, poor) = rng.choice([(1.0, 0.0), (0.0, 1.0), (0.7, 0.0), (0.0, 0.7), (0.4, 0.4)])
    else panic("there are choices")
  for edit wire in network.wires {
    if wire.up == 0.0 or wire.down == 0.0 { continue }
    tiny = (1.0 + rng.float()) * 0.1.powi(rng.between(6, 22))
    pick = rng.float()
    if pick < dependable {
      (wire.up, wire.down) = (1.0 - tiny, tiny)
    } else if pick < dependable + poor {
      (wire.up, wire.down) = (tiny, 1.0 - tiny)
    }
  }

  network
}

// Whether the chosen nodes are connected, where each bit of `down` marks a link that's down.
pub fn Sample.is_connected(self, down: Int) -> Bool {
  var reached = 1 << (@chosen.first() else return true), before = 0
  while reached != before {
    before = reached
    for link, wire in @wires {
      ends = (1 << wire.a) | (1 << wire.b)
      if not has_bit(down, link) and (reached & ends) != 0 { reached |= ends }
    }
  }

  @chosen.all(node => has_bit(reached, node))
}

// The chances that the chosen nodes are connected, and that they aren't. Each is a sum of products,
// with no subtraction, so it has all its digits however small it is.
pub data Truth { connected: F64 = 0.0, disconnected: F64 = 0.0 }

pub fn Sample.truth(self) -> Truth {
  var truth = Truth {}
  for down in 0..1 << @wires.size {
    chance = @chance_of(down)
    if @is_connected(down) { truth.connected += chance } else { truth.disconnected += chance }
  }

  truth
}

// What perfecting a link would do. Each figure is the chance that the link is down and that:
pub data Gain {
  // the chosen nodes are apart, and it alone would join them. This is the gain itself, and it's
  // exactly 0 if the link never would.
  value: F64 = 0.0,
  // they're apart.
  apart: F64 = 0.0,
  // they'd be connected with it up.
  connected_if_mended: F64 = 0.0,
}

pub fn Sample.gains(self) -> List<Gain> {
  var gains = List.filled(@wires.size, Gain {})
  is_connected = List.filled_by(1 << @wires.size, down => @is_connected(down))
  for down in 0..is_connected.size {
    chance = @chance_of(down)
    for link, edit gain in gains {
      if not has_bit(down, link) { continue }
      is_mended = is_connected[down & ~(1 << link)]
      if is_mended and not is_connected[down] { gain.value += chance }
      if not is_connected[down] { gain.apart += chance }
      if is_mended { gain.connected_if_mended += chance }
    }
  }

  gains
}

// Every set of links that disconnects the chosen nodes while no smaller part of it does.
pub fn Sample.breaking_sets(self) -> List<List<Size>> {
  // A set's parts are smaller numbers, so they've been tried by the time that it is.
  var found = List<Int>()
  for down in 0..1 << @wires.size {
    if not @is_connected(down) and not found.any(part => (part & down) == part) { found.push(down) }
  }

  links = List.filled_by(@wires.size, link => Size(link))
  found.map(down => links.filter(link => has_bit(down, link)))
}

fn Sample.chance_of(self, down: Int) -> F64 {
  var product = 1.0
  for link, wire in @wires {
    product *= if has_bit(down, link) { wire.down } else { wire.up }
  }

  product
}

fn has_bit(bits: Int, position: Int) -> Bool { ((bits >> position) & 1) == 1 }
