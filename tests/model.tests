// A slow and obvious version of the package, written from the spec. It tries every combination of
// parts being up and down, and calls nothing of the package's.

import random

// Both chances are kept, since 1 minus the larger one loses the smaller one's digits.
pub data Wire { a: Size, b: Size, up: F64, down: F64 }

// A node that has been given a chance.
pub data Site { node: Size, up: F64, down: F64 }

pub data Risk { links: List<Size>, nodes: List<Size>, strikes: F64 }

// The parts are numbered in this order: wires, sites by their nodes, and risks.
pub data Sample {
  node_count: Size,
  wires: List<Wire>,
  sites: List<Site> = [],
  risks: List<Risk> = [],
  chosen: List<Size>,
}

pub fn Sample.part_count(self) -> Size { @wires.size + @sites.size + @risks.size }

// Each part's chances of being up and down.
pub fn Sample.chances(self) -> List<(F64, F64)> {
  @wires.map(wire => (wire.up, wire.down))
    + @sites.map(site => (site.up, site.down))
    + @risks.map(risk => (1.0 - risk.strikes, risk.strikes))
}

// Makes a small network. It may have loops, parallel links, islands, and links that are perfect or
// dead, and any number of its nodes may be chosen, some of them twice.
pub fn sample(seed: u64) -> Sample {
  var rng = random.new(seed), wires = List<Wire>(), chosen = List<Size>()
  is_tidy = rng.chance(0.6)
  node_count = Size(if is_tidy { rng.between(4, 7) } else { rng.between(1, 7) })
  link_count = if is_tidy { rng.between(7, 11) } else { rng.between(0, 10) }
  for _ in 0..60 {
    (a, b) = (Size(rng.below(node_count)), Size(rng.below(node_count)))
    is_untidy = a >= b or wires.any(wire => wire.a == a and wire.b == b)
    if wires.size == link_count or (is_tidy and is_untidy) { continue }
    up = match rng.below(if is_tidy { 40 } else { 10 }) {
      0 => 0.0
      1 => 1.0
      2..=4 => 0.9
      else => rng.float()
    }

    wires.push(Wire { a, b, up, down: 1.0 - up })
  }

  for _ in 0..rng.between(if is_tidy { 2 } else { 0 }, 6) { chosen.push(rng.below(node_count)) }
  Sample { node_count, wires, chosen }
}

// Makes a small network like `sample`, in which links are very dependable, or very poor, or some of
// each among ordinary ones. No product of its chances is too small for a float.
pub fn extreme_sample(seed: u64) -> Sample {
  var network = sample(seed), rng = random.new(~seed)
  (dependable, poor) = rng.choice([(1.0, 0.0), (0.0, 1.0), (0.7, 0.0), (0.0, 0.7), (0.4, 0.4)])
    else panic("there are choices")
  for edit wire in network.wires {
    if wire.up == 0.0 or wire.down == 0.0 { continue }
    tiny = (1.0 + rng.float()) * 0.1.powi(rng.between(6, 22))
    pick = rng.float()
    if pick < dependable {
      (wire.up, wire.down) = (1.0 - tiny, tiny)
    } else if pick < dependable + poor {
      (wire.up, wire.down) = (tiny, 1.0 - tiny)
    }
  }

  network
}

// Makes a small network like `sample` or `extreme_sample`, with some nodes that fail and some
// risks. Those may be certain or impossible, and a risk may cover nothing, or one thing twice.
pub fn risky_sample(seed: u64) -> Sample {
  var rng = random.new(seed ^ 0x5555)
  is_extreme = rng.chance(0.3)
  var network = if is_extreme { extreme_sample(seed) } else { sample(seed) }
  network.wires.truncate(rng.between(6, 9))
  network.chosen.truncate(rng.between(2, 4))
  perfect_share = rng.choice([0.0, 0.0, 0.2, 0.7]) else panic("there are choices")
  for edit wire in network.wires {
    if rng.chance(perfect_share) { (wire.up, wire.down) = (1.0, 0.0) }
  }

  site_share = rng.float()
  for node in 0..network.node_count {
    if network.part_count() == 12 or not rng.chance(site_share) { continue }
    (up, down) = hazard_chances(edit rng, is_extreme)
    network.sites.push(Site { node, up, down })
  }

  for _ in 0..min(rng.between(0, 4), 13 - network.part_count()) {
    link_count = if network.wires.is_empty() { 0 } else { rng.between(0, 4) }
    links = List.filled_by(link_count, _ => Size(rng.below(network.wires.size)))
    nodes = List.filled_by(max(rng.between(-3, 2), 0), _ => Size(rng.below(network.node_count)))
    (_, strikes) = hazard_chances(edit rng, is_extreme)
    network.risks.push(Risk { links, nodes, strikes })
  }

  network
}

// Makes a small network like `sample` or `risky_sample`, in which a product of two or three chances
// may be too small for a float, though the answers aren't.
pub fn faint_sample(seed: u64) -> Sample {
  var rng = random.new(seed ^ 0x3333)
  var network = if rng.chance(0.7) { sample(seed) } else { risky_sample(seed) }
  network.wires.truncate(rng.between(3, 9))
  for edit risk in network.risks { risk.links.retain(link => link < network.wires.size) }
  if rng.chance(0.5) {
    network.chosen = List.filled_by(network.node_count, node => node)
  }

  (faint, poor) = (rng.float().sqrt(), rng.float().sqrt())
  for edit wire in network.wires {
    if not rng.chance(faint) { continue }
    tiny = (1.0 + rng.float()) * 0.1.powi(rng.between(100, 290))
    (wire.up, wire.down) = if rng.chance(poor) { (tiny, 1.0) } else { (1.0, tiny) }
  }

  network
}

fn hazard_chances(edit rng: random.Rng, is_extreme: Bool) -> (F64, F64) {
  small = if is_extreme { 0.1.powi(rng.between(1, 20)) } else { rng.float() / 2.0 }
  match rng.below(12) {
    0 => (0.0, 1.0)
    1 => (1.0, 0.0)
    2..=4 => (small, 1.0 - small)
    else => (1.0 - small, small)
  }
}

// Whether the chosen nodes are all up and can reach each other, where each bit of `failed` marks a
// part that has failed of itself.
pub fn Sample.is_connected(self, failed: Int) -> Bool {
  var down = failed, nodes_down = 0
  for at, site in @sites {
    if has_bit(failed, @wires.size + at) { nodes_down |= 1 << site.node }
  }

  for at, risk in @risks {
    if not has_bit(failed, @wires.size + @sites.size + at) { continue }
    for link in risk.links { down |= 1 << link }
    for node in risk.nodes { nodes_down |= 1 << node }
  }

  var reached = 1 << (@chosen.first() else return true), before = 0
  while reached != before {
    before = reached
    for link, wire in @wires {
      ends = (1 << wire.a) | (1 << wire.b)
      carries = not has_bit(down, link) and (nodes_down & ends) == 0
      if carries and (reached & ends) != 0 { reached |= ends }
    }
  }

  @chosen.all(node => has_bit(reached, node) and not has_bit(nodes_down, node))
}

// The chances that the chosen nodes are connected, and that they aren't. Each is a sum of products,
// with no subtraction, so it has all its digits however small it is.
pub data Truth { connected: F64 = 0.0, disconnected: F64 = 0.0 }

pub fn Sample.truth(self) -> Truth {
  var truth = Truth {}
  for down, chance in @chances_of_combinations() {
    if @is_connected(down) { truth.connected += chance } else { truth.disconnected += chance }
  }

  truth
}

// What perfecting a part would do. Each figure is the chance that the part is down and that:
pub data Gain {
  // the chosen nodes are apart, and it alone would join them. This is the gain itself, and it's
  // exactly 0 if the part never would.
  value: F64 = 0.0,
  // they're apart.
  apart: F64 = 0.0,
  // they'd be connected with it up.
  connected_if_mended: F64 = 0.0,
}

pub fn Sample.gains(self) -> List<Gain> {
  var gains = List.filled(@part_count(), Gain {})
  is_connected = List.filled_by(1 << @part_count(), down => @is_connected(down))
  for down, chance in @chances_of_combinations() {
    for part, edit gain in gains {
      if not has_bit(down, part) { continue }
      is_mended = is_connected[down & ~(1 << part)]
      if is_mended and not is_connected[down] { gain.value += chance }
      if not is_connected[down] { gain.apart += chance }
      if is_mended { gain.connected_if_mended += chance }
    }
  }

  gains
}

// Every set of parts that disconnects the chosen nodes while no fewer of them do.
pub fn Sample.breaking_sets(self) -> List<List<Size>> {
  // A set's subsets are smaller numbers, so they've been tried by the time that it is.
  var found = List<Int>()
  for down in 0..1 << @part_count() {
    if not found.any(fewer => (fewer & down) == fewer) and not @is_connected(down) {
      found.push(down)
    }
  }

  parts = List.filled_by(@part_count(), part => Size(part))
  found.map(down => parts.filter(part => has_bit(down, part)))
}

// The breaking sets with the parts that are out crossed off each. One that then repeats another, or
// holds a smaller one, is dropped.
pub fn Sample.breaking_sets_while_out(self, out: [Size]) -> List<List<Size>> {
  crossed = Set.of(@breaking_sets().map(parts => parts.filter(part => not out.has(part)))).keys()
  crossed.filter(
    parts => not crossed.any(fewer => fewer != parts and fewer.all(part => parts.has(part)))
  )
}

// The chance of each combination of failures, by the number whose bits mark them.
fn Sample.chances_of_combinations(self) -> List<F64> {
  var products: List<F64> = [1.0]
  for (up, down) in @chances() {
    products = products.map(product => product * up) + products.map(product => product * down)
  }

  products
}

fn has_bit(bits: Int, position: Int) -> Bool { ((bits >> position) & 1) == 1 }

// The same network, where each perfect link that a node or a risk can take down fails half the
// time. A part that can't affect the outcome even then has to get exactly zero.
pub fn Sample.without_exposed_perfection(self) -> Sample {
  var network = copy self
  for link, edit wire in network.wires {
    is_exposed = @sites.any(site => site.down > 0.0 and [wire.a, wire.b].has(site.node))
      or @risks.any(
        risk => risk.strikes > 0.0
          and (risk.links.has(link) or risk.nodes.has(wire.a) or risk.nodes.has(wire.b))
      )
    if wire.down == 0.0 and is_exposed { (wire.up, wire.down) = (0.5, 0.5) }
  }

  network
}
