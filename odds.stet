// Computes the chance that chosen nodes of a network stay connected when its links and nodes fail,
// by themselves or by risks that they share.

pub module

part proved

import format
import ./core/bounds
import ./core/breaks { is_breaking_set, is_further_set }
import ./core/chance
import ./core/cuts
import ./core/hazard { Hazard }
import ./core/idle { can_be_ignored }
import ./core/importance
import ./core/part_cuts
import ./core/search { Search }
import ./core/sweep { Sweep }
import ./core/topology { Topology }
import ./core/window

// A float from 0 to 1.
pub type Probability = chance.Probability

// The chances that a part is `up` and that it's `down`, of itself. A risk is down when it strikes.
pub type Chance = chance.Chance

// Something that fails by its own chance, independently of the other parts.
pub type Part = link(Size) | node(Text) | risk(Text)

// A program that has added the package can't print a part without this, though code in here can.
Part is Shown {
  fn text(self) -> Text {
    match self {
      :link(link) => "link({link})"
      :node(name) => "node({quoted(name)})"
      :risk(name) => "risk({quoted(name)})"
    }
  }
}

// Every format writes a part by its cases. With only the line above, they would all refuse it.
Part is format.Coded

// What a risk takes down, each thing once and in the network's order.
pub data Cover { links: List<Size>, nodes: List<Text> }

// The budget is a number of splits, each of which considers one part both working and failing.
pub const default_budget = 100_000

// A probability is known to be from `lower` to `upper`, apart from rounding.
pub type Bounds = bounds.Bounds

pub data Reliability {
  // The chance that the chosen nodes are all up, and can reach each other.
  connected: Bounds,
  // The chance that they aren't. This is 1 minus the other, but keeps its digits when it's tiny.
  disconnected: Bounds,
  // How much of the budget was used.
  splits: Size,
}

// Whether the bounds have met, so that a larger budget would change nothing.
pub fn Reliability.is_exact(self) -> Bool {
  @connected.lower == @connected.upper and @disconnected.lower == @disconnected.upper
}

// `gain` is how much the chance of staying connected would rise if this link never failed of
// itself.
pub data Importance { link: Size, gain: Bounds }

pub data Ranking {
  // Every link, by its lower bound and then its upper one, greatest first. Ties go by number.
  links: List<Importance>,
  // How much of the budget was used.
  splits: Size,
}

// `gain` is how much the chance would rise if this part never failed of itself. A perfected link
// still falls with its nodes and its risks.
pub data PartImportance { part: Part, gain: Bounds }

pub data PartRanking {
  // Every part, sorted as in a Ranking. Ties go by the parts' order.
  parts: List<PartImportance>,
  // How much of the budget was used.
  splits: Size,
}

pub type Problem = not_a_probability(F64) | unknown_node(Text)

Problem is Shown {
  fn text(self) -> Text {
    match self {
      :not_a_probability(number) => "a chance has to be from 0 to 1, and {number} isn't"
      :unknown_node(name) => "the network has no node named \"{name}\""
    }
  }
}

// These aren't cases of Problem, since a new case would break each caller's `match` on that.
pub type RiskProblem = repeated_risk(Text) | unknown_link(Int)

RiskProblem is Shown {
  fn text(self) -> Text {
    match self {
      :repeated_risk(name) => "the network already has a risk named \"{name}\""
      :unknown_link(link) => "the network has no link numbered {link}"
    }
  }
}

// Nor is this a case of either of those, for the same reason.
pub type PartProblem = unknown_part(Part)

PartProblem is Shown {
  fn text(self) -> Text {
    match self {
      :unknown_part(part) => "{part} isn't one of the network's parts"
    }
  }
}

data Risk { chance: Chance, hazard: Hazard }

// Named nodes, links between them that carry both ways, and risks that they share. Links are
// numbered from 0, in the order that they were added.
pub type Network {
  numbers: Map<Text, Size>,
  topology: Topology,
  // The links' chances, and then those of the nodes that have been given one, by number.
  chances: List<Chance>,
  node_chances: Map<Size, Chance>,
  risks: Map<Text, Risk>,
}
  claim @numbers.size == @topology.node_count() and @chances.size == @topology.links.size
  claim every number in 0..@numbers.size { @numbers.value_at(number) == number }

pub fn Network.new() -> Network {
  Network { numbers: Map(), topology: Topology(), chances: [], node_chances: Map(), risks: Map() }
}

// Adds a node, unless it's already there. Only a node with no links needs this.
pub fn Network.add_node(edit self, name: Str) {
  claim @has_added_nodes(name, name, old self)
  claim identical(@topology.links, old @topology.links) and identical(@chances, old @chances)
  claim @has_same_hazards(old self)

  _ = @number_or_add(name)
}

// Adds a link that works with the given chance, and any end that's new. Returns the link's number.
pub fn Network.add_link(edit self, a: Str, b: Str, works: F64) -> ignorable Size fails Problem {
  claim fails == not (0.0 <= works <= 1.0)
  claim if succeeds { @ends(result) == (a, b) } else { identical(self, old self) }
  claim if succeeds {
    @has_added(result, old self)
      and @has_added_nodes(a, b, old self)
      and @has_same_hazards(old self)
  }

  claim if succeeds {
    @chances[result].up == works and @chances[result].down == 1.0 - works
  }

  @join(a, b, Chance.of_working(probability(works)))
}

// Like add_link, but takes the chance that the link fails. Use it for a very dependable link, since
// a float near 1 has few digits left for the failures.
pub fn Network.add_link_failing(edit self, a: Str, b: Str, failure: F64) -> ignorable Size
    fails Problem {
  claim fails == not (0.0 <= failure <= 1.0)
  claim if succeeds { @ends(result) == (a, b) } else { identical(self, old self) }
  claim if succeeds {
    @has_added(result, old self)
      and @has_added_nodes(a, b, old self)
      and @has_same_hazards(old self)
  }

  claim if succeeds {
    @chances[result].down == failure and @chances[result].up == 1.0 - failure
  }

  @join(a, b, Chance.of_failing(probability(failure)))
}

// Gives a node its chance of working, in place of any that it had.
pub fn Network.set_node(edit self, name: Str, works: F64) fails Problem {
  claim fails == not (@numbers.has(name) and 0.0 <= works <= 1.0)
  claim if succeeds { @has_set_node(name, old self) } else { identical(self, old self) }
  claim if succeeds {
    @chance(:node(name)) is some(given) and given.up == works and given.down == 1.0 - works
  }

  number = @number_of(name)
  @node_chances[number] = Chance.of_working(probability(works))
}

// Like set_node, but takes the chance that the node fails, which keeps a tiny figure's digits.
pub fn Network.set_node_failing(edit self, name: Str, failure: F64) fails Problem {
  claim fails == not (@numbers.has(name) and 0.0 <= failure <= 1.0)
  claim if succeeds { @has_set_node(name, old self) } else { identical(self, old self) }
  claim if succeeds {
    @chance(:node(name)) is some(given) and given.down == failure and given.up == 1.0 - failure
  }

  number = @number_of(name)
  @node_chances[number] = Chance.of_failing(probability(failure))
}

// Adds a risk that strikes with the given chance, and then takes down all these links and nodes.
pub fn Network.add_risk(edit self, name: Str, strikes: F64, links: [Int] = [], nodes: [Text] = [])
    fails Problem | RiskProblem {
  claim succeeds
    == (not (old @risks).has(name)
      and 0.0 <= strikes <= 1.0
      and links.all(link => 0 <= link < @link_count())
      and nodes.all(node => @numbers.has(node)))
  claim if succeeds { @has_added_risk(name, old self) } else { identical(self, old self) }
  claim if succeeds {
    @risks.get(name) is some(risk)
      and risk.chance.down == strikes
      and risk.chance.up == 1.0 - strikes
      and (every link in 0..@link_count() { risk.hazard.links.has(link) == links.has(link) })
      and every node in 0..@numbers.size {
        risk.hazard.nodes.has(node) == nodes.has(@numbers.key_at(node))
      }
  }

  if @risks.has(name) { fail RiskProblem.repeated_risk(name) }
  chance = Chance.of_failing(probability(strikes))
  hazard = Hazard {
    links: each_once(links.map(link => @known_link(link))),
    nodes: each_once(@numbers_of(nodes)),
  }

  @risks[name] = Risk { chance, hazard }
}

// Every node's name, in the order that they were added.
pub fn Network.nodes(self) -> List<Text> { @numbers.keys() }

pub fn Network.link_count(self) -> Size { @topology.links.size }

// The names of a link's two ends.
pub fn Network.ends(self, link: Size) -> (Str, Str) {
  require link < @link_count()

  ends = @topology.links[link]
  (@numbers.key_at(ends.a), @numbers.key_at(ends.b))
}

// The links by number, then the nodes that have been given a chance, and then the risks. Nodes and
// risks are in the order that they were added to the network.
pub fn Network.parts(self) -> List<Part> {
  List.filled_by(@link_count(), link => Part.link(link))
    + @failing_nodes().map(node => Part.node(@numbers.key_at(node)))
    + @risks.map((name, _) => Part.risk(name))
}

// A part's own chance, or none if the network has no such part.
pub fn Network.chance(self, part: Part) -> Chance? {
  match part {
    :link(link) => @chances.get(link)
    :node(name) => @node_chances.get(try @numbers.get(name))
    :risk(name) => @risks.get(name)?.chance
  }
}

// What a risk covers, or none if the network has no risk of that name.
pub fn Network.cover(self, risk: Str) -> Cover? {
  Hazard { links, nodes } = (try @risks.get(risk)).hazard
  Cover { links, nodes: nodes.map(node => @numbers.key_at(node)) }
}

// Bounds the chance that the chosen nodes stay connected. A larger budget never loosens the bounds.
pub fn Network.reliability(self, chosen: [Text], budget: Size = default_budget) -> Reliability
    fails Problem {
  claim succeeds == chosen.all(name => @numbers.has(name))

  // A split works out two branches, so this counts the splits that are really made.
  claim if succeeds {
    result.splits <= budget and Sweep.branch.calls.size == 2 * result.splits
  }

  // The search gets all of the budget, and only leaves some if it finishes.
  claim before Search.run(_, _, _, _, allowed) { allowed == budget }

  claim if succeeds {
    0.0 <= result.connected.lower <= result.connected.upper <= 1.0
  }

  claim if succeeds {
    0.0 <= result.disconnected.lower <= result.disconnected.upper <= 1.0
  }

  search = Search.run(@topology, @hazards(), @part_chances(), @numbers_of(chosen), budget)
  odds = search.odds()
  Reliability { connected: odds.connected, disconnected: odds.broken, splits: search.splits }
}

// Ranks the links by how much perfecting each would help. One that can't affect the outcome gets
// exactly zero for both bounds, whatever the budget.
pub fn Network.rank_links(self, chosen: [Text], budget: Size = default_budget) -> Ranking
    fails Problem {
  claim succeeds == chosen.all(name => @numbers.has(name))
  claim if succeeds {
    result.splits <= budget and Sweep.branch.calls.size == 2 * result.splits
  }

  claim before Search.run(_, _, _, _, share) {
    share >= budget / (@chances.count(chance => chance.up == 0.0) + 1)
  }

  // Each link is listed once, with its bounds in order, and the greatest come first.
  claim if succeeds {
    result.links.size == @link_count()
      and every link in 0..@link_count() { result.links.any(each => each.link == link) }
  }

  claim if succeeds {
    every each in result.links { 0.0 <= each.gain.lower <= each.gain.upper <= 1.0 }
  }

  claim if succeeds {
    every at in 1..result.links.size {
      result.links[at].gain.lower <= result.links[at - 1].gain.lower
    }
  }

  claim if succeeds {
    every each in result.links {
      if can_be_ignored(@topology, @hazards(), @part_chances(), @numbers_of(chosen), each.link) {
        each.gain.lower == 0.0 and each.gain.upper == 0.0
      }
    }
  }

  (gains, splits) = importance.gains(
    @topology,
    @hazards(),
    @part_chances(),
    @numbers_of(chosen),
    @link_count(),
    budget,
  )
  var links = List.filled_by(gains.size, link => Importance { link, gain: gains[link] })
  links.sort_by(each => (-each.gain.lower, -each.gain.upper))
  Ranking { links, splits }
}

// Like rank_links, but ranks the links, the nodes that have a chance and the risks together. If a
// part has no effect only because of perfect links that a node or a risk can take down, its bounds
// take in zero, but may not both be zero.
pub fn Network.rank_parts(self, chosen: [Text], budget: Size = default_budget) -> PartRanking
    fails Problem {
  claim succeeds == chosen.all(name => @numbers.has(name))
  claim if succeeds {
    result.splits <= budget and Sweep.branch.calls.size == 2 * result.splits
  }

  claim before Search.run(_, _, _, _, share) {
    share >= budget / (@part_chances().count(chance => chance.up == 0.0) + 1)
  }

  // Each part is listed, with its bounds in order and zero if it can't affect the outcome.
  claim if succeeds {
    result.parts.size == @parts().size and every at, part in @parts() {
      any each in result.parts {
        each.part == part
          and (each.gain.upper == 0.0
            or not can_be_ignored(@topology, @hazards(), @part_chances(), @numbers_of(chosen), at))
      }
    }
  }

  claim if succeeds {
    every each in result.parts { 0.0 <= each.gain.lower <= each.gain.upper <= 1.0 }
  }

  claim if succeeds {
    every at in 1..result.parts.size {
      result.parts[at].gain.lower <= result.parts[at - 1].gain.lower
    }
  }

  chances = @part_chances()
  (gains, splits) =
    importance.gains(@topology, @hazards(), chances, @numbers_of(chosen), chances.size, budget)
  all = @parts()
  var parts = List.filled_by(gains.size, at => PartImportance { part: all[at], gain: gains[at] })
  parts.sort_by(each => (-each.gain.lower, -each.gain.upper))
  PartRanking { parts, splits }
}

// Lists every set of at most `max_size` links whose failure disconnects the chosen nodes, and that
// has no link to spare. The smallest come first. The links' chances play no part. If the chosen
// nodes are apart with every link up, the only set is the empty one. Every node is taken to be up,
// and no risk to strike.
pub fn Network.breaking_sets(self, chosen: [Text], max_size: Size) -> List<List<Size>>
    fails Problem {
  claim succeeds == chosen.all(name => @numbers.has(name))
  claim if succeeds {
    every links in result {
      links.size <= max_size and is_breaking_set(@topology, [], @numbers_of(chosen), links)
    }
  }

  cuts.breaking_sets(@topology, @numbers_of(chosen), max_size)
}

// Like breaking_sets, but the sets are of any parts. Those of one size are in the parts' order.
pub fn Network.breaking_part_sets(self, chosen: [Text], max_size: Size) -> List<List<Part>>
    fails Problem {
  claim succeeds == chosen.all(name => @numbers.has(name))
  claim if succeeds {
    every set in result {
      set.size <= max_size and any numbers: List<Size> {
        are_numbered(set, numbers, @parts())
          and is_breaking_set(@topology, @hazards(), @numbers_of(chosen), numbers)
      }
    }
  }

  found = part_cuts.breaking_sets(@topology, @hazards(), @numbers_of(chosen), max_size)
  all = @parts()
  found.map(numbers => numbers.map(number => all[number]))
}

// Like breaking_part_sets, but lists the further failures that would disconnect the chosen nodes
// while some parts are `out`. A risk that's out has struck. If those parts disconnect them already,
// the only set is the empty one.
//
// This isn't an option of breaking_part_sets, since a new failure would break that call's callers.
pub fn Network.breaking_part_sets_while_out(
  self,
  chosen: [Text],
  max_size: Size,
  out: [Part],
) -> List<List<Part>> fails Problem | PartProblem {
  claim succeeds == (chosen.all(name => @numbers.has(name)) and out.all(part => @parts().has(part)))
  claim if succeeds {
    every set in result { set.size <= max_size and not set.any(part => out.has(part)) }
  }

  claim if succeeds {
    any down: List<Size> {
      are_numbers_of(out, down, @parts()) and every set in result {
        any numbers: List<Size> {
          are_numbered(set, numbers, @parts())
            and is_further_set(@topology, @hazards(), @numbers_of(chosen), down, numbers)
        }
      }
    }
  }

  claim if succeeds and out.is_empty() { result == @breaking_part_sets(chosen, max_size) }

  if out.is_empty() {
    prove are_numbers_of(out, [], @parts())
    proof if @numbers_of(chosen) returns nodes {
      window.with_nothing_out(@topology, @hazards(), nodes)
    }

    return @breaking_part_sets(chosen, max_size)
  }

  all = @parts()
  found = window.breaking_sets(
    @topology,
    @hazards(),
    @numbers_of(chosen),
    max_size,
    numbers_among(all, out),
  )
  found.map(numbers => numbers.map(number => all[number]))
}

// Whether this is the earlier network with one more link, and the others as they were.
spec fn Network.has_added(self, link: Size, earlier: Network) -> Bool {
  link == earlier.link_count() and @link_count() == link + 1 and every other in 0..link {
    @ends(other) == earlier.ends(other) and identical(@chances[other], earlier.chances[other])
  }
}

// Whether the nodes are the earlier ones, with their numbers, and these two, which may be the same.
spec fn Network.has_added_nodes(self, a: Str, b: Str, earlier: Network) -> Bool {
  every name: Text {
    if earlier.numbers.has(name) {
      @numbers.get(name) == earlier.numbers.get(name)
    } else {
      @numbers.has(name) == (name == a or name == b)
    }
  }
}

spec fn Network.has_same_hazards(self, earlier: Network) -> Bool {
  identical(@node_chances, earlier.node_chances) and identical(@risks, earlier.risks)
}

// Whether this is the earlier network, apart from one node's chance.
spec fn Network.has_set_node(self, name: Str, earlier: Network) -> Bool {
  identical(self, Network { ..earlier, node_chances: @node_chances }) and every node: Size {
    @numbers.get(name) == node or identical(@node_chances.get(node), earlier.node_chances.get(node))
  }
}

// Whether this is the earlier network, with one more risk after the others.
spec fn Network.has_added_risk(self, name: Str, earlier: Network) -> Bool {
  identical(self, Network { ..earlier, risks: @risks })
    and @risks.size == earlier.risks.size + 1
    and @risks.key_at(earlier.risks.size) == name
    and every at in 0..earlier.risks.size {
      @risks.key_at(at) == earlier.risks.key_at(at)
        and identical(@risks.value_at(at), earlier.risks.value_at(at))
    }
}

// Whether some parts are the ones that have these numbers, among all of them.
spec fn are_numbered(parts: [Part], numbers: [Size], all: [Part]) -> Bool {
  parts.size == numbers.size and every at, number in numbers { all.get(number) == parts[at] }
}

// The same, but in any order and however often a part is named.
spec fn are_numbers_of(parts: [Part], numbers: [Size], all: [Part]) -> Bool {
  (every number in numbers { number < all.size })
    and every number, part in all { numbers.has(number) == parts.has(part) }
}

fn Network.numbers_of(self, names: [Text]) -> List<Size> {
  claim if succeeds {
    result.size == names.size
      and every at, number in result { @numbers.key_at(number) == names[at] }
  }

  names.map(name => @number_of(name))
}

fn Network.number_of(self, name: Str) -> Size {
  @numbers.get(name) else fail Problem.unknown_node(name)
}

fn Network.known_link(self, link: Int) -> Size {
  if not (0 <= link < @link_count()) { fail RiskProblem.unknown_link(link) }
  link
}

// The numbers that some parts have among all of them, each once however often it's named.
fn numbers_among(all: [Part], parts: [Part]) -> List<Size> {
  claim succeeds == parts.all(part => all.has(part))
  claim if succeeds { are_numbers_of(parts, result, all) }

  (known, named) = (Set.of(all), Set.of(parts))
  for part in parts {
    if not known.has(part) { fail PartProblem.unknown_part(part) }
  }

  var numbers = List<Size>()
  for number, part in all {
    if named.has(part) { numbers.push(number) }
  }

  numbers
}

fn Network.failing_nodes(self) -> List<Size> { @node_chances.keys().sorted() }

// The parts that come after the links, in order.
fn Network.hazards(self) -> List<Hazard> {
  @failing_nodes().map(node => Hazard { nodes: [node] }) + @risks.map((_, risk) => risk.hazard)
}

// Each part's chance, in order.
fn Network.part_chances(self) -> List<Chance> {
  @chances
    + @failing_nodes().map(node => @node_chances[node])
    + @risks.map((_, risk) => risk.chance)
}

// A name in quotes, escaped just as it is in a printed list.
fn quoted(name: Str) -> Text { "{[name]}".trim_prefix("[").trim_suffix("]") }

fn each_once(numbers: [Size]) -> List<Size> { Set.of(numbers).keys().sorted() }

fn probability(number: F64) -> Probability {
  Probability.of(number) else fail Problem.not_a_probability(number)
}

fn Network.join(edit self, a: Str, b: Str, chance: Chance) -> Size {
  link = @link_count()
  first = @number_or_add(a)
  second = @number_or_add(b)
  @topology.add_link(first, second)
  @chances.push(chance)
  link
}

fn Network.number_or_add(edit self, name: Str) -> Size {
  if @numbers.get(name) is some(number) { return number }
  number = @topology.node_count()
  @numbers[name] = number
  @topology.add_node()
  number
}
