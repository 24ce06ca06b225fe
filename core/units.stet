// A unit is something that's up or down as a whole: one of the network's parts, or several that
// have been collapsed into one.

import ./chance { Chance }

pub type Unit = index of Units.chances

// How two units are combined. Each case is named for the function that gives its chance.
pub type Recipe = both(Unit, Unit) | either(Unit, Unit) | both_given_either(Unit, Unit)

// The first units are the network's parts, by their numbers, and the rest come after the units that
// they're made of. A recipe is only stored once, so units with the same history have the same
// number.
pub type Units { pub readonly chances: List<Chance>, pub readonly made: Map<Recipe, Unit> }

pub fn Units.new(parts: [Chance]) -> Units { Units { chances: copy parts, made: Map() } }

pub fn Units.of_part(self, part: Size) -> Unit { Unit.at(@chances, part) }

pub fn Units.chance(self, unit: Unit) -> Chance { @chances[unit] }

// The chance of a unit that may be absent. Where nothing has to be up, nothing can go wrong.
pub fn Units.chance_or_certain(self, unit: Unit?) -> Chance {
  if unit is some(found) { @chances[found] } else { Chance.of_working(1.0) }
}

// Units are only ever added, so each of the earlier ones still has its chance.
pub spec fn Units.extends(self, earlier: Units) -> Bool {
  earlier.chances.size <= @chances.size
    and every at in 0..earlier.chances.size { identical(@chances[at], earlier.chances[at]) }
}

pub fn Units.make(edit self, recipe: Recipe) -> Unit {
  claim @extends(old self)

  if @made.get(recipe) is some(unit) { return unit }
  @chances.push(match recipe {
    :both(a, b) => chance.both(@chances[a], @chances[b])
    :either(a, b) => chance.either(@chances[a], @chances[b])
    :both_given_either(a, b) => chance.both_given_either(@chances[a], @chances[b])
  })

  unit = Unit.at(@chances, @chances.size - 1)
  @made[recipe] = unit
  unit
}
