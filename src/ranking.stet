// Names the cohorts that did best and worst at one age.
import ./diagonals
import ./evidence { Direction }
import ./fit
import ./patterns { Patterns }
import ./report { Report }
import ./triangle { Cohort, Share }
import ./weeks { Week }

pub type Age = Int where it >= 1

// A cohort's cell at that age.
data Entry { signup: Week, visit: Week, share: Share }

type Ranking = too_few | level(Share) | apart(best: Entry, worst: Entry)

// The cohort has the minimum size, and the Sunday of its week at that age is over.
spec fn may_rank(report: Report, cohort: Cohort, age: Age) -> Bool {
  cohort.size >= report.min_size and weeks.last_day(cohort.week + age) < report.as_of
}

spec fn Entry.is_cell_of(self, cohort: Cohort, age: Age) -> Bool {
  @signup == cohort.week
    and @visit == cohort.week + age
    and @share.users == cohort.size
    and cohort.finished.get(age - 1) == @share.active
}

spec fn Entry.is_in_table(self, report: Report, age: Age) -> Bool {
  any cohort in report.triangle.cohorts {
    may_rank(report, cohort, age) and @is_cell_of(cohort, age)
  }
}

spec fn is_named(found: Patterns, week: Int, side: Direction) -> Bool {
  any effect in found.weeks { effect.week == week and effect.flag == side }
}

// Its week isn't named, set aside or evened out.
spec fn Entry.is_ordinary(self, found: Patterns) -> Bool {
  not is_named(found, @visit, :low)
    and not is_named(found, @visit, :high)
    and not found.basis.fitted.set_aside.has(@visit)
    and not found.basis.fitted.turnouts.has(@visit)
}

spec fn Entry.is_at_most(self, other: Entry) -> Bool {
  @share.active * other.share.users <= other.share.active * @share.users
}

// Small cohorts are never singled out, and unfinished weeks never judged.
fn entries(report: Report, age: Age) -> List<Entry> {
  claim every entry in result { entry.is_in_table(report, age) }
  claim every cohort in report.triangle.cohorts {
    if may_rank(report, cohort, age) {
      any entry in result { entry.is_cell_of(cohort, age) }
    }
  }

  report.triangle.cohorts
    .filter(cohort => cohort.size >= report.min_size and age <= cohort.finished.size)
    .map(cohort => Entry {
      signup: cohort.week,
      visit: cohort.week + age,
      share: cohort.share(cohort.finished[age - 1]),
    })
}

// The entry with the lowest or the highest share. A tie goes to the later one.
fn extreme(all: [Entry], side: Direction) -> Entry {
  require all.size > 0
  claim all.has(result)
  claim if every entry in all { entry.share.users > 0 } {
    every entry in all {
      if side is :low { result.is_at_most(entry) } else { entry.is_at_most(result) }
    }
  }

  var found = all[0]
  for at, entry in all {
    invariant all.has(found)
    invariant if every one in all { one.share.users > 0 } {
      every one in all[..at] {
        if side is :low { found.is_at_most(one) } else { one.is_at_most(found) }
      }
    }

    (lower, higher) = if side is :low { (entry, found) } else { (found, entry) }
    if lower.share.is_at_most(higher.share) { found = entry }
  }

  found
}

// How the other cohorts did in an entry's week, over an ordinary one, if the fit found it unusual.
// The entry's own cell stays out, since one odd cell can pass for an odd week.
fn Entry.others_turnout(self, found: Patterns) -> F64? {
  fitted = found.basis.fitted
  if not fitted.set_aside.has(@visit) and not fitted.turnouts.has(@visit) { return none }
  others = found.basis.cells.filter(cell => cell.week == @visit and cell.age != @visit - @signup)
  diagonals.evident_turnout(others, fitted)
}

fn Entry.fraction(self) -> F64 { @share.fraction() else panic("a cohort has users") }

// Whether it may be its calendar week, and not its cohort, that puts an entry beyond the rest.
fn Entry.is_owed_to_week(self, side: Direction, rest: [Entry], found: Patterns) -> Bool {
  claim if is_named(found, @visit, side) { result }
  claim if @is_ordinary(found) { not result }

  if found.weeks.any(effect => effect.week == @visit and effect.flag == side) { return true }

  // A week that isn't named has to explain half of the gap, as a ratio.
  turnout = @others_turnout(found) else return false
  side.sign() * (@fraction() - extreme(rest, side).fraction() * turnout * turnout) <= 0.0
}

fn rank(report: Report, age: Age) -> Ranking {
  // Those that are named may be ranked, and have their own cells' shares.
  claim if result is :apart(best, worst) {
    best.is_in_table(report, age) and worst.is_in_table(report, age) and not best.is_at_most(worst)
  }

  // A bad week isn't blamed on a cohort, and nor is one praised for a busy week.
  claim if result is :apart(best, worst) {
    not is_named(report.patterns, worst.visit, :low)
      and not is_named(report.patterns, best.visit, :high)
  }

  // No cell in an ordinary week beats the best or the worst, or differs from a level.
  claim every entry in entries(report, age) {
    if report.min_size >= 1 and entry.is_ordinary(report.patterns) {
      match result {
        :apart(best, worst) => worst.is_at_most(entry) and entry.is_at_most(best)
        :level(share) => share.active * entry.share.users == entry.share.active * share.users
        :too_few => true
      }
    }
  }

  // Two such cells are never too few.
  claim if result is :too_few {
    every one in entries(report, age), other in entries(report, age) {
      if one.is_ordinary(report.patterns) and other.is_ordinary(report.patterns) { one == other }
    }
  }

  var ranked = entries(report, age)
  while ranked.size >= 2 {
    invariant every entry in ranked { entry.is_in_table(report, age) }
    invariant every entry in entries(report, age) {
      if entry.is_ordinary(report.patterns) { ranked.has(entry) }
    }

    (best, worst) = (extreme(ranked, :high), extreme(ranked, :low))
    if best.share.is_at_most(worst.share) { return :level(best.share) }

    (below, above) = (ranked.filter(one => one != best), ranked.filter(one => one != worst))
    if worst.is_owed_to_week(:low, above, report.patterns) {
      ranked = above
    } else if best.is_owed_to_week(:high, below, report.patterns) {
      ranked = below
    } else {
      return :apart(best, worst)
    }
  }

  :too_few
}

fn Entry.line(self, title: Str, age: Age) -> Text {
  "{title} at W{age}: cohort of {weeks.monday(@signup)}, {@share.percent()}."
}

pub fn lines(report: Report, age: Age) -> List<Text> {
  // A cohort that's named is given the percentage of its own cell.
  claim before Entry.line(entry, _, shown) { shown == age and entry.is_in_table(report, age) }

  // Until a bad week could be recognized, it would be blamed on a cohort.
  if not diagonals.has_enough_weeks(fit.finished_cells(report.triangle)) {
    return ["Too early to rank at W{age}. That takes four finished weeks with returning users."]
  }

  match rank(report, age) {
    :too_few => ["Too few cohorts to rank at W{age}."]
    :level(share) => ["The cohorts are level at W{age}: {share.percent()}."]
    :apart(best, worst) => [best.line("Best", age), worst.line("Worst", age)]
  }
}
