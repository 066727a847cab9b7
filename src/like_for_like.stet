// Asks the headline's question with the mix of segments held still. The newer half's activity is
// set against what it would be if each user were as active as their segment's older half.
part pool_weeks

import ./calendar { Calendar }
import ./diagonals
import ./evidence { Direction }
import ./fit { Cell }
import ./patterns { Basis }
import ./segments { Pooled }
import ./strata { Stratum }
import ./tallies { Tally }
import ./trend { Halves, Trend, least_verdict_change, least_verdict_score }
import ./triangle { Cohort, Triangle }
import ./weeks { Week }

// A segment's cohorts in each of the headline's halves.
data Pair { older: List<Cohort>, newer: List<Cohort> }

// Segments whose weeks are evened out by one fit: a listed one, or those in the pool.
data Panel { pairs: List<Pair>, calendar: Calendar, turnout_errors: Map<Week, F64> }

// The relative standard error of each turnout that isn't taken as 1. It's a ratio to ordinary
// weeks, which may be just as thin, and a busy week goes by the users that one of those would have
// had. A week that's hardly moved adds hardly any doubt, though.
fn turnout_errors(cells: [Cell], calendar: Calendar) -> Map<Week, F64> {
  by_week = cells.group_by(cell => cell.week)
  Map.of(calendar.unusual.keys().filter(week => calendar.is_fitted(week)), week => {
    active = by_week[week].sum(cell => cell.active)
    factor = calendar.turnout(week)
    (week, min((2.0 * max(factor, 1.0) / active).sqrt(), factor.ln().abs()))
  })
}

// This is none if either half has too few users. Small cohorts count, but passing or too-early ones
// don't.
fn pair(counts: Triangle, uncounted: [Week], halves: Halves, min_size: Int) -> Pair? {
  kept = counts.finished_part().cohorts.filter(cohort => not uncounted.has(cohort.week))
  older = kept.filter(cohort => halves.older.has(cohort.week))
  newer = kept.filter(cohort => halves.newer.has(cohort.week))
  if min(older.sum(cohort => cohort.size), newer.sum(cohort => cohort.size)) < min_size {
    return none
  }

  Pair { older, newer }
}

// The weeks that are left out may be all that a segment's newer half has seen.
fn with_ages_to_compare(pairs: [Pair], calendar: Calendar) -> List<Pair> {
  pairs.filter(one => not one.matches(calendar).is_empty())
}

// It has no pair if the segment isn't compared.
fn listed_panel(counts: Triangle, basis: Basis, halves: Halves, min_size: Int) -> Panel {
  claim result.pairs.size <= 1

  pairs = [pair(counts, basis.uncounted, halves, min_size)].filter_map(one => one)
  Panel {
    pairs: with_ages_to_compare(pairs, basis.fitted.calendar),
    calendar: basis.fitted.calendar,
    turnout_errors: turnout_errors(basis.cells, basis.fitted.calendar),
  }
}

// There may be thousands of pooled segments, each too thin to fit, so they go by the pool's passing
// cohorts and unusual weeks.
fn pool_panel(
  segments: [Pooled],
  pool: Basis,
  whole: Basis,
  halves: Halves,
  min_size: Int,
) -> Panel {
  claim result.pairs.size <= segments.size

  pairs = segments.filter_map(one => pair(one.counts, pool.uncounted, halves, min_size))
  if pairs.is_empty() {
    return Panel { pairs, calendar: Calendar {}, turnout_errors: Map() }
  }

  (cells, calendar) = fit_pool(pairs, whole.fitted.calendar)
  matched = with_ages_to_compare(pairs, calendar)
  Panel { pairs: matched, turnout_errors: turnout_errors(cells, calendar), calendar }
}

// The listed segments that aren't compared, and the number of pooled ones.
pub data NotCompared { listed: List<Text> = [], pooled: Int = 0 }

pub spec fn NotCompared.count(self) -> Int { @listed.size + @pooled }

// The segments that can be compared between two halves, and those that can't.
pub type Lineup { panels: List<Panel>, pub readonly not_compared: NotCompared }

spec fn count_pairs(panels: [Panel]) -> Int { panels.sum(panel => panel.pairs.size) }

pub fn line_up(all: [Stratum], whole: Basis, halves: Halves, min_size: Int) -> Lineup {
  // Every segment, listed or pooled, is either compared or counted as not compared.
  claim count_pairs(result.panels) + result.not_compared.count() == strata.count_segments(all)

  var panels = List<Panel>(), not_compared = NotCompared {}
  for at, stratum in all {
    invariant count_pairs(panels) + not_compared.count() == strata.count_segments(all[..at])

    match stratum.kind {
      :listed => {
        panel = listed_panel(stratum.counts, stratum.basis, halves, min_size)
        if panel.pairs.is_empty() { not_compared.listed.push(stratum.name) }
        panels.push(panel)
      }
      :pool(pooled) => {
        panel = pool_panel(pooled, stratum.basis, whole, halves, min_size)
        not_compared.pooled += pooled.size - panel.pairs.size
        panels.push(panel)
      }
    }
  }

  Lineup { panels, not_compared }
}

// Whether no segment is compared.
pub fn Lineup.is_empty(self) -> Bool { @panels.all(panel => panel.pairs.is_empty()) }

// An age that both halves have seen.
data Match { age: Int, older: Tally, newer: Tally }

fn Match.expected(self) -> F64 { @newer.users * @older.share() }

// What one user adds to the variance of an evened-out count. The first term is the headline's. The
// second is for an older half of a few dozen users, all of whom may be active by chance.
fn Match.variance(self, turnout: F64) -> F64 {
  (older, newer, most) = (@older.share(), @newer.share(), 1.0 / turnout)
  max(max(max(older, newer) * (most - older), newer * (most - newer)), 0.0)
}

// A cohort's cells have the same users, so they may all err together, as in the headline.
fn variance(half: [Cohort], matches: [Match], calendar: Calendar, weight: fn(Match) -> F64) -> F64 {
  half.sum(cohort => {
    errors = matches.filter_map(both => {
      weight(both)
        * (F64(cohort.size) * both.variance(try tallies.turnout(cohort, both.age, calendar))).sqrt()
    })

    errors.sum().powi(2)
  })
}

// How far a half's share at one age would move, relatively, if every turnout erred the same way.
fn Panel.turnout_error(self, half: [Cohort], age: Int, total: Tally) -> F64 {
  errors = half.map(cohort => {
    F64(cohort.size) * (@turnout_errors.get(Week(cohort.week + age)) else 0.0)
  })

  errors.sum() / total.users
}

// One segment's active users in the newer half, beside those expected.
data SegmentGap {
  observed: F64,
  expected: F64,
  variance: F64,
  evening: F64,      // The standard error that's owed to the turnouts.
  slump_error: F64,  // The standard error that's owed to a slump that may have been misread.
}

fn Pair.matches(self, calendar: Calendar) -> List<Match> {
  var matches = List<Match>()
  for age in 1..=@newer[0].finished.size {
    older = tallies.of_cohorts(@older, age, calendar) else continue
    newer = tallies.of_cohorts(@newer, age, calendar) else continue
    matches.push(Match { age, older, newer })
  }

  matches
}

fn Panel.gap(self, one: Pair) -> SegmentGap {
  matches = one.matches(@calendar)
  sampling = variance(one.newer, matches, @calendar, _ => 1.0)
    + variance(one.older, matches, @calendar, both => both.newer.users / both.older.users)

  // The turnouts may rest on far fewer users than the counts that they move.
  evening = matches.sum(both => {
    max(both.expected(), both.newer.active) * (
      @turnout_error(one.newer, both.age, both.newer)
        - @turnout_error(one.older, both.age, both.older)
    )
  })

  SegmentGap {
    observed: matches.sum(both => both.newer.active),
    expected: matches.sum(both => both.expected()),
    variance: sampling,
    evening,
    slump_error: max(@calendar.drift_doubt, 0.0).sqrt()
      * matches.sum(both => both.expected() * (both.newer.mean_week() - both.older.mean_week())),
  }
}

// The headline with its ratio and direction worked out like for like. As there, this is none if
// nobody came back.
pub fn Lineup.compare(self, headline: Trend) -> Trend? {
  by_panel = @panels.map(panel => panel.pairs.map(one => panel.gap(one)))
  gaps = by_panel.flat_map(own => own)
  (observed, expected) = (gaps.sum(gap => gap.observed), gaps.sum(gap => gap.expected))
  if observed == 0.0 and expected == 0.0 { return none }

  // Segments have different users, but a panel's have the same turnouts, and all may have the same
  // slump.
  apart = by_panel.sum(own => own.sum(gap => gap.variance) + own.sum(gap => gap.evening).powi(2))
  error = (apart + gaps.sum(gap => gap.slump_error).powi(2)).sqrt()
  side: Direction = if observed < expected { :low } else { :high }
  is_clear = side.is_off(observed, expected, least_verdict_change)
    and (observed - expected).abs() >= least_verdict_score * error
  Trend {
    ..headline,
    ratio: evidence.ratio(observed, expected),
    direction: if is_clear { side } else { none },
  }
}
