// Names the cohorts that did best and worst at one age.
import ./diagonals
import ./evidence { Direction }
import ./fit
import ./patterns { Patterns }
import ./report { Report }
import ./trend
import ./triangle { Cohort, Share }
import ./weeks { Week }

pub type Age = Int where it >= 1

// A cohort's cell at that age.
data Entry { signup: Week, visit: Week, share: Share }

type Places = too_few | level(Share) | apart(best: Entry, worst: Entry)

// An entry that its week may have put beyond the rest, on this side.
data Passed { entry: Entry, side: Direction }

data Ranking { places: Places, passed_over: List<Passed> }

spec fn is_among(entry: Entry, passed_over: [Passed]) -> Bool {
  any passed in passed_over { passed.entry == entry }
}

// The cohort has the minimum size, and the Sunday of its week at that age is over.
spec fn may_rank(report: Report, cohort: Cohort, age: Age) -> Bool {
  cohort.size >= report.min_size and weeks.last_day(cohort.week + age) < report.as_of
}

spec fn Entry.is_cell_of(self, cohort: Cohort, age: Age) -> Bool {
  @signup == cohort.week
    and @visit == cohort.week + age
    and @share.users == cohort.size
    and cohort.finished.get(age - 1) == @share.active
}

spec fn Entry.is_in_table(self, report: Report, age: Age) -> Bool {
  any cohort in report.triangle.cohorts {
    may_rank(report, cohort, age) and @is_cell_of(cohort, age)
  }
}

spec fn is_named(found: Patterns, week: Int, side: Direction) -> Bool {
  any effect in found.weeks { effect.week == week and effect.flag == side }
}

// Its week isn't named, and the fit took it as ordinary.
spec fn Entry.is_in_ordinary_week(self, found: Patterns) -> Bool {
  not is_named(found, @visit, :low)
    and not is_named(found, @visit, :high)
    and found.basis.fitted.calendar.unusual.get(@visit) is none | some(:ordinary)
}

spec fn Entry.is_at_most(self, other: Entry) -> Bool {
  @share.active * other.share.users <= other.share.active * @share.users
}

// Small cohorts are never singled out, and unfinished weeks never judged.
fn entries(report: Report, age: Age) -> List<Entry> {
  claim every entry in result { entry.is_in_table(report, age) }
  claim every cohort in report.triangle.cohorts {
    if may_rank(report, cohort, age) {
      any entry in result { entry.is_cell_of(cohort, age) }
    }
  }

  report.triangle.cohorts
    .filter(cohort => cohort.size >= report.min_size and age <= cohort.finished.size)
    .map(cohort => Entry {
      signup: cohort.week,
      visit: cohort.week + age,
      share: cohort.share(cohort.finished[age - 1]),
    })
}

// The entry with the lowest or the highest share. A tie goes to the later one.
fn extreme(all: [Entry], side: Direction) -> Entry {
  require all.size > 0
  claim all.has(result)
  claim if every entry in all { entry.share.users > 0 } {
    every entry in all {
      if side is :low { result.is_at_most(entry) } else { entry.is_at_most(result) }
    }
  }

  var found = all[0]
  for at, entry in all {
    invariant all.has(found)
    invariant if every one in all { one.share.users > 0 } {
      every one in all[..at] {
        if side is :low { found.is_at_most(one) } else { one.is_at_most(found) }
      }
    }

    (lower, higher) = if side is :low { (entry, found) } else { (found, entry) }
    if lower.share.is_at_most(higher.share) { found = entry }
  }

  found
}

// The other cohorts' cells in an entry's week. Its own stays out, since one odd cell can pass for
// an odd week.
fn Entry.others(self, found: Patterns) -> List<fit.Cell> {
  found.basis.cells.filter(cell => cell.week == @visit and cell.age != @visit - @signup)
}

// How they did, over an ordinary week, if the fit found that one unusual.
fn Entry.unusual_turnout(self, found: Patterns) -> F64? {
  fitted = found.basis.fitted
  if fitted.calendar.status(@visit) is :ordinary { return none }
  diagonals.evident_turnout(@others(found), fitted)
}

fn Entry.fraction(self) -> F64 { @share.fraction() else panic("a cohort has users") }

// Whether it may be its calendar week, and not its cohort, that puts an entry beyond the rest.
fn Entry.is_owed_to_week(self, side: Direction, rest: [Entry], found: Patterns) -> Bool {
  claim if is_named(found, @visit, side) { result }
  claim if @is_in_ordinary_week(found) { not result }

  if found.weeks.any(effect => effect.week == @visit and effect.flag == side) { return true }

  // A week that isn't named has to explain half of the gap, as a ratio.
  turnout = @unusual_turnout(found) else return false
  side.sign() * (@fraction() - extreme(rest, side).fraction() * turnout * turnout) <= 0.0
}

// Whether its cohort is named as weak, or as strong.
fn Entry.is_singled_out(self, side: Direction, report: Report) -> Bool {
  report.patterns.cohorts.any(effect => {
    effect.flag == side and report.triangle.cohorts[effect.row].week == @signup
  })
}

// Such a cohort's entry as it would have been in an ordinary week. This is none for any other, or
// if the week was silent.
fn Entry.as_if_week_were_ordinary(self, side: Direction, report: Report) -> Entry? {
  if not @is_singled_out(side, report) { return none }
  turnout = try diagonals.overall(@others(report.patterns), report.patterns.basis.fitted).ratio()
  if turnout == 0.0 { return none }
  active = trend.evened_count(@share.active, turnout, @share.users)
  Entry { ..self, share: Share { ..@share, active } }
}

// Whether the lowest or highest of these entries is passed over. A weak or strong cohort isn't if
// it's still beyond the rest with its week evened out, once their own weeks are allowed for.
fn Entry.is_passed_over(self, side: Direction, ranked: [Entry], report: Report) -> Bool {
  claim if is_named(report.patterns, @visit, side) and not @is_singled_out(side, report) { result }
  claim if @is_in_ordinary_week(report.patterns) { not result }

  if not @is_owed_to_week(side, ranked.filter(one => one != self), report.patterns) { return false }
  own = @as_if_week_were_ordinary(side, report) else return true
  rivals = ranked.filter_map(one => if one == self {
    own
  } else if one.is_owed_to_week(side, [own], report.patterns) {
    one.as_if_week_were_ordinary(side, report)
  } else {
    one
  })

  extreme(rivals, side) != own
}

fn rank(report: Report, age: Age) -> Ranking {
  // Those that are named may be ranked, and have their own cells' shares.
  claim if result.places is :apart(best, worst) {
    best.is_in_table(report, age) and worst.is_in_table(report, age) and not best.is_at_most(worst)
  }

  // A bad week isn't blamed on a cohort that isn't weak, nor a busy one credited to one that isn't
  // strong.
  claim if result.places is :apart(best, worst) {
    (not is_named(report.patterns, worst.visit, :low) or worst.is_singled_out(:low, report))
      and (not is_named(report.patterns, best.visit, :high) or best.is_singled_out(:high, report))
  }

  // Only a cell in an unusual week is passed over.
  claim every passed in result.passed_over {
    passed.entry.is_in_table(report, age) and not passed.entry.is_in_ordinary_week(report.patterns)
  }

  // No other cell beats the best or the worst, or differs from a level.
  claim every entry in entries(report, age) {
    if report.min_size >= 1 and not is_among(entry, result.passed_over) {
      match result.places {
        :apart(best, worst) => worst.is_at_most(entry) and entry.is_at_most(best)
        :level(share) => share.active * entry.share.users == entry.share.active * share.users
        :too_few => true
      }
    }
  }

  // Two such cells are never too few.
  claim if result.places is :too_few {
    every one in entries(report, age), other in entries(report, age) {
      if not is_among(one, result.passed_over) and not is_among(other, result.passed_over) {
        one == other
      }
    }
  }

  var ranked = entries(report, age), passed_over = List<Passed>()
  while ranked.size >= 2 {
    invariant every entry in ranked { entry.is_in_table(report, age) }
    invariant every entry in entries(report, age) {
      ranked.has(entry) or is_among(entry, passed_over)
    }

    (best, worst) = (extreme(ranked, :high), extreme(ranked, :low))
    if best.share.is_at_most(worst.share) {
      return Ranking { places: :level(best.share), passed_over }
    }

    if worst.is_passed_over(:low, ranked, report) {
      passed_over.push(Passed { entry: worst, side: :low })
      ranked = ranked.filter(one => one != worst)
    } else if best.is_passed_over(:high, ranked, report) {
      passed_over.push(Passed { entry: best, side: :high })
      ranked = ranked.filter(one => one != best)
    } else {
      return Ranking { places: :apart(best, worst), passed_over }
    }
  }

  Ranking { places: :too_few, passed_over }
}

fn Entry.line(self, title: Str, age: Age, reason: Str = "") -> Text {
  "{title} at W{age}: cohort of {weeks.monday(@signup)}, {@share.percent()}{reason}."
}

fn Passed.line(self, age: Age) -> Text {
  way = if @side is :low { "down" } else { "up" }
  @entry.line("Passed over", age, ", as other cohorts were {way} that week too")
}

// Until a bad week could be recognized, it would be blamed on a cohort.
fn is_too_early(report: Report) -> Bool {
  not diagonals.has_enough_weeks(fit.finished_cells(report.triangle))
}

pub fn lines(report: Report, age: Age) -> List<Text> {
  // A cohort that's named is given the percentage of its own cell.
  claim before Entry.line(entry, _, shown, _) { shown == age and entry.is_in_table(report, age) }

  // No cohort is passed over without a line that says so.
  claim if not is_too_early(report) {
    every passed in rank(report, age).passed_over { result.has(passed.line(age)) }
  }

  if is_too_early(report) {
    return ["Too early to rank at W{age}. That takes four finished weeks with returning users."]
  }

  Ranking { places, passed_over } = rank(report, age)
  leading: List<Text> = match places {
    :too_few => ["Too few cohorts to rank at W{age}."]
    :level(share) => ["The cohorts are level at W{age}: {share.percent()}."]
    :apart(best, worst) => [best.line("Best", age), worst.line("Worst", age)]
  }

  leading + passed_over.sorted_by(passed => passed.entry.signup).map(passed => passed.line(age))
}
