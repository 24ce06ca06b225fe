// Chooses which case to split next. Any choice gives true bounds, but the likeliest cases close
// them fastest. It's never told the budget.
//
// It works in rounds. Each goes down the levels, so that a case has all of its chance before it's
// held against the round's threshold.

import ./units { Units }
import ./search { Split }
import ./sweep { Branch, Case }

// Each round splits the cases that are at least this likely, next to the likeliest at its start.
const round_ratio = 0.25

pub type Agenda {
  // The chance of reaching each case that hasn't been handed on to its branches yet.
  waiting: List<F64>,
  threshold: F64 = 0.0,
  // The round is at position `at` in the last of the levels that it has left.
  levels_left: Size = 0,
  at: Size = 0,
}

// Starts with the chance of reaching the first case.
pub fn Agenda.new(chance: F64) -> Agenda { Agenda { waiting: [chance] } }

// Returns a case that hasn't been split. There has to be one.
pub fn Agenda.next(
  edit self,
  cases: Map<Case, Split?>,
  levels: [List<Size>],
  units: Units,
) -> Size {
  claim result < cases.size and cases.value_at(result) is none

  @waiting.grow_to(cases.size, 0.0)
  loop {
    if @levels_left == 0 {
      @threshold = @likeliest_open(cases) * round_ratio
      @levels_left = levels.size
    }

    level = levels[@levels_left - 1]
    while @at < level.size {
      case = level[@at]
      if cases.value_at(case) is some(split) {
        @hand_on(case, split, units)
      } else if @waiting[case] >= @threshold {
        return case  // The next call starts here again, and hands its chance on.
      }

      @at += 1
    }

    (@levels_left, @at) = (@levels_left - 1, 0)
  }
}

// The greatest chance of reaching a case that hasn't been split.
fn Agenda.likeliest_open(self, cases: Map<Case, Split?>) -> F64 {
  var likeliest = 0.0
  for case, chance in @waiting {
    if cases.value_at(case) is none { likeliest = max(likeliest, chance) }
  }

  likeliest
}

fn Agenda.hand_on(edit self, case: Size, split: Split, units: Units) {
  chance = replace(edit @waiting[case], 0.0)
  if chance == 0.0 { return }
  @add(split.if_up, chance * units.chance(split.unit).up, units)
  @add(split.if_down, chance * units.chance(split.unit).down, units)
}

fn Agenda.add(edit self, branch: Branch<Size>, chance: F64, units: Units) {
  if branch.outcome is :depends_on(case) {
    @waiting[case] += chance * units.chance_or_certain(branch.required).up
  }
}
