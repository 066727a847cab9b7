// Names the cohorts that did best and worst at one age.
import ./evidence { Direction }
import ./report { Report }
import ./triangle { Share }
import ./weeks { Week }

pub type Age = Int where it >= 1

// A cohort's cell at that age.
data Entry { signup: Week, share: Share }

type Ranking = too_few | level(Share) | apart(best: Entry, worst: Entry)

// Small cohorts are never singled out, and unfinished weeks never judged.
fn entries(report: Report, age: Age) -> List<Entry> {
  report.triangle.cohorts
    .filter(cohort => cohort.size >= report.min_size and age <= cohort.finished.size)
    .map(cohort => Entry { signup: cohort.week, share: cohort.share(cohort.finished[age - 1]) })
}

// The entry with the lowest or the highest share. A tie goes to the later one.
fn extreme(all: [Entry], side: Direction) -> Entry {
  require all.size > 0

  var found = all[0]
  for entry in all {
    (lower, higher) = if side is :low { (entry, found) } else { (found, entry) }
    if lower.share.is_at_most(higher.share) { found = entry }
  }

  found
}

fn rank(report: Report, age: Age) -> Ranking {
  ranked = entries(report, age)
  if ranked.size < 2 { return :too_few }
  (best, worst) = (extreme(ranked, :high), extreme(ranked, :low))
  if best.share.is_at_most(worst.share) { :level(best.share) } else { :apart(best, worst) }
}

fn Entry.line(self, title: Str, age: Age) -> Text {
  "{title} at W{age}: cohort of {weeks.monday(@signup)}, {@share.percent()}."
}

pub fn lines(report: Report, age: Age) -> List<Text> {
  match rank(report, age) {
    :too_few => ["Too few cohorts to rank at W{age}."]
    :level(share) => ["The cohorts are level at W{age}: {share.percent()}."]
    :apart(best, worst) => [best.line("Best", age), worst.line("Worst", age)]
  }
}
