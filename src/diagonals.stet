// Finds the calendar weeks in which everyone was unusually absent or active.
import ./evidence { Comparison, Direction, Noise, median }
import ./fit { Cell, Effect, Fit }
import ./weeks { Week }

// A week is a suspect on less evidence than it takes to flag it.
const suspect_change = 0.1
const suspect_score = 2.0

// Any two weeks lie on a line, so it takes three that agree to say that another is off.
const least_weeks = 4

pub data WeekEffect {
  week: Week,
  ratio: F64?,  // Active users, over those expected in an ordinary week.
  flag: Direction?,
}

// Leaves out cells that the other weeks say nothing about.
fn compare(diagonal: [Cell], fitted: Fit) -> List<Comparison> {
  var comparisons = List<Comparison>()
  for cell in diagonal {
    expected = fitted.expected(cell)
    if expected <= 0.0 { continue }
    fit_error = 1.0 / fitted.rows[cell.row].support + 1.0 / fitted.columns[cell.column].support
    variance = expected + expected * expected * fit_error
    comparisons.push(Comparison { observed: cell.active, expected, variance })
  }

  comparisons
}

fn overall(diagonal: [Cell], fitted: Fit) -> Comparison {
  evidence.total(compare(diagonal, fitted), Noise {})
}

fn departure(diagonal: [Cell], fitted: Fit) -> Direction? {
  evidence.departure(compare(diagonal, fitted), Noise {})
}

pub fn has_enough_weeks(cells: [Cell]) -> Bool {
  Set.of(cells.filter(cell => cell.active > 0.0).map(cell => cell.week)).size >= least_weeks
}

data Drift { intercept: F64, slope: F64 }

// The line that most diagonals' log effects lie on. It's found by repeated medians, so that even a
// long run of bad weeks doesn't tilt it.
fn drift(free: [Effect]) -> Drift? {
  var points = List<(F64, F64)>()
  for at, effect in free {
    if effect.factor > 0.0 { points.push((F64(at), effect.factor.ln())) }
  }

  slopes = points.filter_map(((x, y)) => {
    median(points.filter(other => other.0 != x).map(other => (other.1 - y) / (other.0 - x)))
  })

  slope = try median(slopes)
  Drift { slope, intercept: try median(points.map(((x, y)) => y - slope * x)) }
}

// The weeks with any activity that lie furthest off the drift. Most of those have to stay ordinary,
// or the word means nothing.
fn suspects(cells: [Cell]) -> Set<Week> {
  if not has_enough_weeks(cells) { return Set() }

  free = fit.free_diagonals(cells)
  heard = free.count(effect => effect.support > 0.0)
  line = drift(free) else panic("several weeks have activity")
  var scored = List<(Week, F64)>()
  for at, effect in free {
    if effect.support == 0.0 { continue }
    expected = effect.exposure * (line.intercept + line.slope * F64(at)).exp()
    hint = Comparison { observed: effect.support, expected, variance: expected }
    if hint.direction(suspect_change, suspect_score) is not none {
      scored.push((cells[0].week + at, (effect.support.sqrt() - expected.sqrt()).abs()))
    }
  }

  scored.sort_by(((_, score)) => -score)
  Set.of(scored.first_items((heard - 1) / 2).map(((week, _)) => week))
}

// Fits the cells, setting aside the weeks that are off what the ordinary ones predict. That
// includes some that won't be flagged, such as the first, which only one cohort saw.
//
// A week in which nobody at all was active can't tell one cohort from another. It's always set
// aside, since a log's tracking may have been off for most of its weeks.
pub fn fit_ordinary_weeks(cells: [Cell]) -> Fit {
  diagonals = cells.group_by(cell => cell.week)
  silent = Set.of(diagonals.keys().filter(week => diagonals[week].all(cell => cell.active == 0.0)))
  var unusual = suspects(cells)
  loop {
    fitted = fit.fit(cells, (copy silent).union(unusual))
    before = unusual.size
    unusual.retain(week => overall(diagonals[week], fitted).clear_direction() is not none)
    if unusual.size == before { return fitted }
  }
}

// One effect for each finished week that has a cell, in order.
pub fn effects(cells: [Cell], fitted: Fit) -> List<WeekEffect> {
  diagonals = cells.group_by(cell => cell.week)
  diagonals.keys().sorted().map(week => WeekEffect {
    week,
    ratio: overall(diagonals[week], fitted).ratio(),
    flag: if fitted.set_aside.has(week) { departure(diagonals[week], fitted) } else { none },
  })
}
