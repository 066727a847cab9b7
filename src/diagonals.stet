// Finds the calendar weeks in which everyone was unusually absent or active.
//
// That takes two passes. `fit_strictly` leaves out the weeks that are well off the others, and
// `evened_calendar` takes back those that moved every cohort alike. Other modules ask for the
// outcome: `fit_log`, `fit_segment`, `pool_calendar` or `fitted_weeks`.
import ./calendar { Calendar }
import ./drift { Drift, Line, Point, Wander, least_weeks }
import ./evidence { Comparison, Direction, Noise }
import ./fit { Cell, Effect, Fit, FreeFit }
import ./weeks { Week }

// A week is a suspect on less evidence than it takes to flag it.
const suspect_change = 0.1
const suspect_score = 2.0

// A week says nothing about the drift unless it's worth this many active users. With fewer,
// empty cells can send its effect toward 0 or infinity. With more, a slump in a small log is
// missed.
const least_weight = 2.0

// A log with no chance in it still has the fit's own rounding.
const least_noise = 1e-4

// The search for a drift assumes that each week errs by itself. That's near enough if their misfit
// is at most this many times what the cells bear out. In simulated logs, more invents slumps, and
// less misses faint ones.
const most_overstatement = 1.15

// A week below both this turnout and this many active users a cohort is mostly chance.
const faint_turnout = 0.25
const faint_active = 30.0

pub data Fits {
  // Every week that's set aside is left out. Weeks and ages are measured against this one.
  strict: Fit,
  // They're evened out where they can be, or a late slump would hide the newest cohorts, which have
  // seen nothing else. Cohorts and the headline go by this one.
  evened: Fit,
}

pub data WeekEffect {
  week: Week,
  ratio: F64?,  // Active users, over those expected in an ordinary week.
  flag: Direction?,
}

// Leaves out cells that the other weeks say nothing about.
fn compare(diagonal: [Cell], fitted: Fit) -> List<Comparison> {
  var comparisons = List<Comparison>()
  for cell in diagonal {
    expected = fitted.expected(cell)
    if expected <= 0.0 { continue }
    fit_error = 1.0 / fitted.rows[cell.row].support + 1.0 / fitted.columns[cell.column()].support
    variance = expected * max(1.0 + expected * fit_error, expected * fitted.row_doubts[cell.row])
    comparisons.push(Comparison { observed: cell.active, expected, variance })
  }

  comparisons
}

pub fn overall(diagonal: [Cell], fitted: Fit) -> Comparison {
  evidence.total(compare(diagonal, fitted), Noise {})
}

fn departure(diagonal: [Cell], fitted: Fit) -> Direction? {
  evidence.departure(compare(diagonal, fitted), Noise {})
}

// The turnout of some of a week's cells, if they all moved one way or are clearly off together. A
// fit's own turnouts take less evidence, and are often chance.
pub fn evident_turnout(diagonal: [Cell], fitted: Fit) -> F64? {
  cells = compare(diagonal, fitted)
  total = evidence.total(cells, Noise {})
  is_evident = cells.all(cell => cell.observed < cell.expected)
    or cells.all(cell => cell.observed > cell.expected)
    or total.direction(0.0, evidence.least_flag_score) is not none
  if is_evident { total.ratio() } else { none }
}

pub fn has_enough_weeks(cells: [Cell]) -> Bool {
  Set.of(cells.filter(cell => cell.active > 0.0).map(cell => cell.week)).size >= least_weeks
}

// A week is weighed by its active users, less those that its cells' rows and columns would absorb.
// The noise is how far cells stray from the fit, where 1 is the variance of a Poisson count.
fn weigh_weeks(cells: [Cell], free: FreeFit) -> (List<Point>, F64) {
  var weights = List.filled(free.diagonals.size, 0.0), misfit = 0.0, fitted_cells = 0
  for cell in cells {
    (row, column) = (free.rows[cell.row], free.columns[cell.column()])
    expected = free.expected(cell)
    if expected <= 0.0 { continue }
    kept = (1.0 - expected / row.support) * (1.0 - expected / column.support)
    weights[cell.diagonal] += expected * kept
    misfit += (cell.active - expected).powi(2) / expected
    fitted_cells += 1
  }

  var points = List<Point>()
  for diagonal, weight in weights {
    if weight >= least_weight {
      points.push(Point { diagonal, weight, effect: free.diagonals[diagonal].factor.ln() })
    }
  }

  // Two scales and a drift can be moved between the effects, so three of them aren't free.
  effects = (free.rows + free.columns).count(effect => effect.support > 0.0) + points.size - 3
  freedom = fitted_cells - effects
  noise = if freedom > 0 { misfit / F64(freedom) } else { drift.unseen_noise(points) }
  (points, max(noise, least_noise))
}

// Fits rows and columns with only the spells allowed for, and measures each week against those.
// That blurs a faint slump, so this is none if there's no sign of any wander.
fn without_wander(cells: [Cell], free: FreeFit, wander: Wander) -> FreeFit? {
  var spells = Calendar {}
  for at, effect in free.diagonals {
    spells.unusual[Week(cells[0].week + at)] = :mildly_off(effect.factor / wander.at(at).exp())
  }

  steady = fit.fit(cells, spells)
  borne_out = cells.sum(cell => {
    gap = steady.expected(cell) * steady.calendar.turnout(cell.week) - free.expected(cell)
    evidence.ratio(gap * gap, free.expected(cell)) else 0.0
  })

  if not wander.is_evident and wander.misfit <= most_overstatement * borne_out { return none }
  steady.with_diagonals(cells)
}

// Each week's effect, and the drift in them. This is none if too few weeks say anything about that.
fn find_drift(cells: [Cell]) -> (FreeFit, Drift)? {
  free = fit.free(cells)
  (points, noise) = weigh_weeks(cells, free)
  if drift.wander(points, noise) is some(wander)
      and without_wander(cells, free, wander) is some(steady) {
    found = try drift.find(weigh_weeks(cells, steady).0, wander.noise)
    return (steady, Drift { ..found, doubt: found.doubt + wander.doubt })
  }

  (free, try drift.find(points, noise))
}

// The weeks with any activity that lie furthest off the drift. Most of those have to stay ordinary,
// or the word means nothing.
fn suspects(first: Week, free: [Effect], line: Line) -> Set<Week> {
  heard = free.count(effect => effect.support > 0.0)
  var scored = List<(Week, F64)>()
  for at, effect in free {
    if effect.support == 0.0 { continue }
    expected = effect.exposure * line.at(F64(at)).exp()
    hint = Comparison { observed: effect.support, expected, variance: expected }
    if hint.direction(suspect_change, suspect_score) is not none {
      scored.push((first + at, (effect.support.sqrt() - expected.sqrt()).abs()))
    }
  }

  scored.sort_by(((_, score)) => -score)
  Set.of(scored.first_items((heard - 1) / 2).map(((week, _)) => week))
}

// Fits the cells, leaving out the weeks that are off what the ordinary ones predict. That
// includes some that won't be flagged, such as the first, which only one cohort saw. A week
// that's off by less stays in, at its own turnout.
//
// A week in which nobody at all was active can't tell one cohort from another. It's always left
// out, since a log's tracking may have been off for most of its weeks.
fn fit_strictly(cells: [Cell]) -> Fit {
  diagonals = cells.group_by(cell => cell.week)
  silent = fit.silent_weeks(cells)
  (free, found) = find_drift(cells) else return fit.fit(cells, calendar.leaving_out(silent))
  first = cells[0].week
  var suspected = suspects(first, free.diagonals, found.line)
  loop {
    var tried = Calendar { drift_doubt: found.doubt }
    for point in found.departures {
      tried.unusual[Week(first + point.diagonal)] = :mildly_off(point.offset_from(found.line).exp())
    }

    for week in silent { tried.unusual[week] = :left_out }
    for week in suspected { tried.unusual[week] = :left_out }
    fitted = fit.fit(cells, tried)
    before = suspected.size
    suspected.retain(week => overall(diagonals[week], fitted).clear_direction() is not none)
    if suspected.size == before { return fitted }
  }
}

// The one factor by which a week moved every cohort. This is none if it moved them unevenly, by
// three standard errors of chi-squared, or left too few users to tell.
fn shared_turnout(diagonal: [Cell], fitted: Fit) -> F64? {
  cells = compare(diagonal, fitted)
  total = evidence.total(cells, Noise {})
  turnout = try total.ratio()
  if turnout < faint_turnout and total.observed < faint_active * F64(cells.size) { return none }
  if cells.size == 1 { return turnout }

  misfit = cells.sum(cell => (cell.observed - turnout * cell.expected).powi(2) / cell.variance)
    / (turnout * max(turnout, 1.0))
  freedom = F64(cells.size - 1)
  if misfit <= freedom + 3.0 * (2.0 * freedom).sqrt() { turnout } else { none }
}

// A strict fit's calendar, with each week that it left out at its own turnout, if it has one.
fn evened_calendar(cells: [Cell], strict: Fit) -> Calendar {
  diagonals = cells.group_by(cell => cell.week)
  var evened = copy strict.calendar
  for week, status in strict.calendar.unusual {
    if status is :left_out and shared_turnout(diagonals[week], strict) is some(turnout) {
      evened.unusual[week] = :evened_out(turnout)
    }
  }

  evened
}

// Fitting is slow, and often no week was evened out.
fn refit(cells: [Cell], strict: Fit, take evened: Calendar) -> Fit {
  if evened == strict.calendar { strict } else { fit.fit(cells, evened) }
}

// A week that can't be evened out makes the whole log look noisy, and so puts the drift in doubt.
// But it's left out of the headline, so the doubt is no more than it would be if that week were
// silent.
fn with_least_doubt(cells: [Cell], take evened: Calendar) -> Calendar {
  if cells.all(cell => cell.active == 0.0 or evened.is_fitted(cell.week)) { return evened }
  rest =
    cells.map(cell => if evened.is_fitted(cell.week) { cell } else { Cell { ..cell, active: 0.0 } })
  if find_drift(rest) is some((_, found)) {
    evened.drift_doubt = min(evened.drift_doubt, found.doubt)
  }

  evened
}

// Fits a whole log, or a segment as if it were one.
pub fn fit_log(cells: [Cell]) -> Fits {
  strict = fit_strictly(cells)
  evened = refit(cells, strict, with_least_doubt(cells, evened_calendar(cells, strict)))
  Fits { strict, evened }
}

// The weeks that `fit_log` wouldn't leave out. That takes neither its second fit nor its doubt.
pub fn fitted_weeks(cells: [Cell]) -> Set<Week> {
  evened = evened_calendar(cells, fit_strictly(cells))
  Set.of(cells.map(cell => cell.week).filter(week => evened.is_fitted(week)))
}

fn is_silent_by_chance(diagonal: [Cell], fitted: Fit) -> Bool {
  diagonal.all(cell => cell.active == 0.0) and overall(diagonal, fitted).clear_direction() is none
}

// A segment may be too small to show that a week moved everyone, so those that were unusual in the
// whole log are left out too, to be measured at the segment's own turnout. And it may have a silent
// week by chance, so that's only left out if it's clearly off.
fn fit_segment_strictly(cells: [Cell], own: Fit, whole: Calendar) -> Fit {
  var merged = Calendar { drift_doubt: own.calendar.drift_doubt }
  for week, diagonal in cells.group_by(cell => cell.week) {
    is_ordinary_overall = whole.status(week) is :ordinary
    merged.unusual[week] = match own.calendar.status(week) {
      :mildly_off(turnout) => :mildly_off(turnout)
      :ordinary if is_ordinary_overall => continue
      :left_out if is_ordinary_overall and is_silent_by_chance(diagonal, own) => continue
      :ordinary | :evened_out(_) | :left_out => :left_out
    }
  }

  fit.fit(cells, merged)
}

// Fits one segment again, given its own evened fit and the whole log's calendar.
pub fn fit_segment(cells: [Cell], own: Fit, whole: Calendar) -> Fit {
  strict = fit_segment_strictly(cells, own, whole)
  refit(cells, strict, evened_calendar(cells, strict))
}

// The same calendar for the pool's cells, which have no fit of their own yet.
//
// It skips `with_least_doubt`, which is a rule about the headline, and would add a search for the
// drift to each of the pool's rounds. So an uneven week there can make a like-for-like verdict take
// more evidence, but never less.
pub fn pool_calendar(cells: [Cell], whole: Calendar) -> Calendar {
  strict = fit_strictly(cells)
  own = refit(cells, strict, evened_calendar(cells, strict))
  evened_calendar(cells, fit_segment_strictly(cells, own, whole))
}

// One effect for each finished week that has a cell, in order.
pub fn effects(cells: [Cell], strict: Fit) -> List<WeekEffect> {
  diagonals = cells.group_by(cell => cell.week)
  diagonals.keys().sorted().map(week => WeekEffect {
    week,
    ratio: overall(diagonals[week], strict).ratio(),
    flag: if strict.calendar.is_set_aside(week) {
      departure(diagonals[week], strict)
    } else {
      none
    },
  })
}
