// Proves that a larger budget never loosens a search's odds. The larger search extends the smaller
// one, and weighing the two side by side keeps each case's odds in it inside those in the other.

part of search

pub proof fn more_budget_never_loosens(
  topology: Topology,
  hazards: [Hazard],
  chances: [Chance],
  chosen: [Size],
  smaller: Size,
  larger: Size,
) {
  require smaller <= larger

  claim if Search.run(topology, hazards, chances, chosen, smaller) returns early
      and Search.run(topology, hazards, chances, chosen, larger) returns late {
    late.weighed().is_inside(early.weighed())
  }

  if Search.start(topology, hazards, chances, chosen) returns start
      and Search.run(topology, hazards, chances, chosen, smaller) returns early
      and Search.run(topology, hazards, chances, chosen, larger) returns late {
    later_extends(start, early.splits, late.splits)
    later_extends(start, late.splits, early.splits)
    extending_never_loosens(late, early)
  }
}

// The search after that many more splits, or none if it finishes before then.
spec fn Search.after_splits(self, count: Int) -> Search? {
  if count <= 0 { return self }
  (try @after_splits(count - 1)).with_next_split()
}

fn Search.with_next_split(self) -> Search? {
  if @is_finished() { return none }
  var next = copy self
  next.split_next()
  next
}

proof fn later_extends(start: Search, fewer: Int, more: Int) {
  claim if 0 <= fewer <= more and start.after_splits(more) is some(late) {
    start.after_splits(fewer) is some(early)
      and late.extends(early)
      and (fewer == more or not early.is_finished())
  }

  if 0 <= fewer < more { later_extends(start, fewer, more - 1) }
}

// What `odds` returns.
pub spec fn Search.weighed(self) -> Odds { @branch_odds(@whole, @odds_so_far(@levels.size, 0)) }

// What `odds_of_cases` holds when it comes to a position in a level. A case or a unit that doesn't
// exist counts as unknown, where the code would panic.
spec fn Search.odds_so_far(self, level: Int, at: Int) -> [Odds] {
  require 0 <= level <= @levels.size
  require at == 0 or (level < @levels.size and 0 < at <= @levels[level].size)
  decreases (level, at)

  claim result.size == @cases.size
  claim every odds in result { odds.is_inside(unknown) }

  if at == 0 {
    if level == 0 { return range_list(0, @cases.size).map(_ => unknown) }
    return @odds_so_far(level - 1, @levels[level - 1].size)
  }

  odds = @odds_so_far(level, at - 1)
  case = @levels[level][at - 1]
  if case >= @cases.size { return odds }
  split = @cases.value_at(case) else return odds
  odds.with_item_at(case, @split_odds(split, odds))
}

spec fn Search.split_odds(self, split: Split, odds: [Odds]) -> Odds {
  chance = @units.chances.get(Int(split.unit)) else return unknown
  weigh(chance, @branch_odds(split.if_up, odds), @branch_odds(split.if_down, odds))
}

spec fn Search.branch_odds(self, branch: Branch<Size>, odds: [Odds]) -> Odds {
  if branch.required is some(unit) and Int(unit) >= @units.chances.size { return unknown }
  rest = match branch.outcome {
    :connected => surely_connected
    :broken => surely_broken
    :depends_on(case) => odds.get(case) else unknown
  }

  weigh(@units.chance_or_certain(branch.required), rest, surely_broken)
}

spec fn are_inside(inner: [Odds], outer: [Odds]) -> Bool {
  outer.size <= inner.size
    and (every odds in inner { odds.is_inside(unknown) })
    and (every odds in outer { odds.is_inside(unknown) })
    and every case in 0..outer.size { inner[case].is_inside(outer[case]) }
}

proof fn branch_never_loosens(
  late: Search,
  early: Search,
  branch: Branch<Size>,
  inner: [Odds],
  outer: [Odds],
) {
  require late.units.extends(early.units), are_inside(inner, outer)

  claim late.branch_odds(branch, inner).is_inside(early.branch_odds(branch, outer))
  claim early.branch_odds(branch, outer).is_inside(unknown)

  if branch.required is some(unit) and Int(unit) >= early.units.chances.size { return }
  if branch.outcome is :depends_on(case) {
    weighing_never_loosens(
      early.units.chance_or_certain(branch.required),
      inner.get(case) else unknown,
      surely_broken,
      outer.get(case) else unknown,
      surely_broken,
    )
  }
}

proof fn split_never_loosens(
  late: Search,
  early: Search,
  split: Split,
  inner: [Odds],
  outer: [Odds],
) {
  require late.units.extends(early.units), are_inside(inner, outer)

  claim late.split_odds(split, inner).is_inside(early.split_odds(split, outer))

  branch_never_loosens(late, early, split.if_up, inner, outer)
  branch_never_loosens(late, early, split.if_down, inner, outer)
  if early.units.chances.get(Int(split.unit)) is some(chance) {
    weighing_never_loosens(
      chance,
      late.branch_odds(split.if_up, inner),
      late.branch_odds(split.if_down, inner),
      early.branch_odds(split.if_up, outer),
      early.branch_odds(split.if_down, outer),
    )
  }
}

proof fn unsplit_is_unknown(search: Search, level: Int, at: Int, case: Size) {
  require 0 <= level <= search.levels.size
  require at == 0 or (level < search.levels.size and 0 < at <= search.levels[level].size)
  require case < search.cases.size, search.cases.value_at(case) is none
  decreases (level, at)

  claim identical(search.odds_so_far(level, at)[case], unknown)

  if at > 0 {
    unsplit_is_unknown(search, level, at - 1, case)
  } else if level > 0 {
    unsplit_is_unknown(search, level - 1, search.levels[level - 1].size, case)
  }
}

// The later search's levels only have new cases added at their ends, where the earlier one waits.
proof fn cases_never_loosen(late: Search, early: Search, level: Int, at: Int) {
  require late.extends(early), 0 <= level <= late.levels.size
  require at == 0 or (level < late.levels.size and 0 < at <= late.levels[level].size)
  decreases (level, at)

  claim are_inside(
    late.odds_so_far(level, at),
    early.odds_so_far(level, if at == 0 { 0 } else { min(at, early.levels[level].size) }),
  )

  if at == 0 {
    if level > 0 {
      cases_never_loosen(late, early, level - 1, late.levels[level - 1].size)
    }

    return
  }

  cases_never_loosen(late, early, level, at - 1)
  if at > early.levels[level].size { return }
  case = early.levels[level][at - 1]
  if case >= early.cases.size { return }
  if early.cases.value_at(case) is some(split) {
    split_never_loosens(
      late,
      early,
      split,
      late.odds_so_far(level, at - 1),
      early.odds_so_far(level, at - 1),
    )
  } else {
    unsplit_is_unknown(early, level, at, case)
  }
}

proof fn extending_never_loosens(late: Search, early: Search) {
  require late.extends(early)

  claim late.weighed().is_inside(early.weighed())

  cases_never_loosen(late, early, late.levels.size, 0)
  branch_never_loosens(
    late,
    early,
    early.whole,
    late.odds_so_far(late.levels.size, 0),
    early.odds_so_far(late.levels.size, 0),
  )
}
