// A part is a link or a hazard of the network, or several that have been collapsed into one.

import ./chance { Chance }

pub type Part = index of Parts.chances

// How two parts are combined. Each case is named for the function that gives its chance.
pub type Recipe = both(Part, Part) | either(Part, Part) | both_given_either(Part, Part)

// The first parts are the network's own, and the rest come after the parts that they're made of.
// A recipe is only stored once, so parts with the same history have the same number.
pub type Parts { pub readonly chances: List<Chance>, pub readonly made: Map<Recipe, Part> }

pub fn Parts.new(own: [Chance]) -> Parts { Parts { chances: copy own, made: Map() } }

pub fn Parts.numbered(self, number: Size) -> Part { Part.at(@chances, number) }

pub fn Parts.chance(self, part: Part) -> Chance { @chances[part] }

// The chance of a part that may be absent. Where nothing has to be up, nothing can go wrong.
pub fn Parts.chance_or_certain(self, part: Part?) -> Chance {
  if part is some(found) { @chances[found] } else { Chance.of_working(1.0) }
}

// Parts are only ever added, so each of the earlier ones still has its chance.
pub spec fn Parts.extends(self, earlier: Parts) -> Bool {
  earlier.chances.size <= @chances.size
    and every at in 0..earlier.chances.size { identical(@chances[at], earlier.chances[at]) }
}

pub fn Parts.make(edit self, recipe: Recipe) -> Part {
  claim @extends(old self)

  if @made.get(recipe) is some(part) { return part }
  @chances.push(match recipe {
    :both(a, b) => chance.both(@chances[a], @chances[b])
    :either(a, b) => chance.either(@chances[a], @chances[b])
    :both_given_either(a, b) => chance.both_given_either(@chances[a], @chances[b])
  })

  part = Part.at(@chances, @chances.size - 1)
  @made[recipe] = part
  part
}
