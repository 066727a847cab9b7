// Everything that the fit finds in a triangle.
import ./columns { AgeEffect }
import ./curves
import ./diagonals { Fits, WeekEffect }
import ./fit { Cell, Fit }
import ./rows { CohortEffect }
import ./trend { Trend }
import ./triangle { Triangle }
import ./weeks { Week }

pub data Patterns {
  cohorts: List<CohortEffect>,  // Only those that can be judged.
  weeks: List<WeekEffect>,
  ages: List<AgeEffect>,  // Only the unusual ones.
  trend: Trend?,
  basis: Basis,
}

// What the headline was worked out from.
pub data Basis {
  cells: List<Cell>,
  fitted: Fit,
  uncounted: List<Week>,  // The cohorts that are passing, or too early to judge.
}

// A cohort below the minimum size has no effect, and isn't the one that the headline dates from.
pub spec fn Patterns.spares_small_cohorts(self, counts: Triangle, min_size: Int) -> Bool {
  (every effect in @cohorts {
    0 <= effect.row < counts.cohorts.size and counts.cohorts[effect.row].size >= min_size
  })
    and if @trend is some(found) {
      any cohort in counts.cohorts { cohort.week == found.split and cohort.size >= min_size }
    }
}

// The statistics are never shown the unfinished week, so it can't change what they find.
pub fn find(counts: Triangle, min_size: Int) -> Patterns {
  claim result.spares_small_cohorts(counts, min_size)
  claim identical(result, find_in_finished(counts.finished_part(), min_size))

  find_in_finished(counts.finished_part(), min_size)
}

// The headline is worked out afresh without a cohort that's too early to judge, since even its size
// or its not sharing a change would sway what's made of the others.
fn find_in_finished(counts: Triangle, min_size: Int) -> Patterns {
  claim result.spares_small_cohorts(counts, min_size)

  found = fit_and_judge(counts, min_size)
  early = found.cohorts
    .filter(effect => effect.too_early is not none)
    .map(effect => counts.cohorts[effect.row].week)
  if early.is_empty() { return found }

  rest = Triangle { ..counts, cohorts: counts.cohorts.filter(cohort => not early.has(cohort.week)) }
  again = fit_and_judge(rest, min_size)
  basis = Basis { ..again.basis, uncounted: again.basis.uncounted + early }
  Patterns { ..found, trend: again.trend, basis }
}

// One pass over these cohorts, in which any that's too early to judge is still among them.
fn fit_and_judge(counts: Triangle, min_size: Int) -> Patterns {
  claim result.spares_small_cohorts(counts, min_size)

  cells = curves.separate(fit.without_unmatched_visits(fit.finished_cells(counts)))
  Fits { strict, evened } = diagonals.fit_log(cells)
  by_week = diagonals.effects(cells, strict)

  // Until a bad week could be recognized, it would be blamed on a cohort or an age.
  if not diagonals.has_enough_weeks(cells) {
    basis = Basis { cells, fitted: evened, uncounted: [] }
    return Patterns { cohorts: [], weeks: by_week, ages: [], trend: none, basis }
  }

  scaled = curves.on_one_scale(evened, cells)
  cohorts = rows.effects(counts, cells, scaled, min_size)
  counted = trend.counted_rows(cohorts)
  uncounted = cohorts
    .filter(effect => not counted.has(effect.row))
    .map(effect => counts.cohorts[effect.row].week)
  Patterns {
    weeks: by_week,
    ages: columns.effects(cells, strict),
    trend: trend.find(counts, cells, scaled, cohorts),
    cohorts,
    basis: Basis { cells, fitted: scaled, uncounted },
  }
}
