// Names the cohorts that did best and worst at one age.
import ./evidence { Direction }
import ./patterns { Patterns }
import ./report { Report }
import ./triangle { Share }
import ./weeks { Week }

pub type Age = Int where it >= 1

// A cohort's cell at that age.
data Entry { signup: Week, visit: Week, share: Share }

type Ranking = too_few | level(Share) | apart(best: Entry, worst: Entry)

// Small cohorts are never singled out, and unfinished weeks never judged.
fn entries(report: Report, age: Age) -> List<Entry> {
  report.triangle.cohorts
    .filter(cohort => cohort.size >= report.min_size and age <= cohort.finished.size)
    .map(cohort => Entry {
      signup: cohort.week,
      visit: cohort.week + age,
      share: cohort.share(cohort.finished[age - 1]),
    })
}

// The entry with the lowest or the highest share. A tie goes to the later one.
fn extreme(all: [Entry], side: Direction) -> Entry {
  require all.size > 0

  var found = all[0]
  for entry in all {
    (lower, higher) = if side is :low { (entry, found) } else { (found, entry) }
    if lower.share.is_at_most(higher.share) { found = entry }
  }

  found
}

// How the other cohorts did in an entry's week, over an ordinary one, if the fit found it unusual.
// The entry's own cell stays out, since one odd cell can pass for an odd week.
fn Entry.others_turnout(self, found: Patterns) -> F64? {
  fitted = found.basis.fitted
  if not fitted.set_aside.has(@visit) and not fitted.turnouts.has(@visit) { return none }
  others = found.basis.cells.filter(cell => cell.week == @visit and cell.age != @visit - @signup)
  evidence.ratio(others.sum(cell => cell.active), others.sum(cell => fitted.expected(cell)))
}

fn Entry.fraction(self) -> F64 { @share.fraction() else panic("a cohort has users") }

// Whether it may be its calendar week, and not its cohort, that puts an entry beyond the rest.
fn Entry.is_owed_to_week(self, side: Direction, rest: [Entry], found: Patterns) -> Bool {
  if found.weeks.any(effect => effect.week == @visit and effect.flag == side) { return true }

  // A week that isn't named has to explain half of the gap, as a ratio.
  turnout = @others_turnout(found) else return false
  side.sign() * (@fraction() - extreme(rest, side).fraction() * turnout * turnout) <= 0.0
}

fn rank(report: Report, age: Age) -> Ranking {
  var ranked = entries(report, age)
  while ranked.size >= 2 {
    (best, worst) = (extreme(ranked, :high), extreme(ranked, :low))
    if best.share.is_at_most(worst.share) { return :level(best.share) }

    (below, above) = (ranked.filter(one => one != best), ranked.filter(one => one != worst))
    if worst.is_owed_to_week(:low, above, report.patterns) {
      ranked = above
    } else if best.is_owed_to_week(:high, below, report.patterns) {
      ranked = below
    } else {
      return :apart(best, worst)
    }
  }

  :too_few
}

fn Entry.line(self, title: Str, age: Age) -> Text {
  "{title} at W{age}: cohort of {weeks.monday(@signup)}, {@share.percent()}."
}

pub fn lines(report: Report, age: Age) -> List<Text> {
  match rank(report, age) {
    :too_few => ["Too few cohorts to rank at W{age}."]
    :level(share) => ["The cohorts are level at W{age}: {share.percent()}."]
    :apart(best, worst) => [best.line("Best", age), worst.line("Worst", age)]
  }
}
