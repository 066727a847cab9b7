// Gives cohorts that leave faster or slower than the rest a curve of their own.
//
// A row effect moves all of a cohort's ages alike. So on one shared curve, cohorts that start as
// usual and then fall away look like bad weeks, and the newest of them look ordinary again.
import ./diagonals
import ./evidence
import ./fit { Cell, Fit, FreeFit }
import ./rows { longest_run }
import ./weeks { Week }

const most_curves = 4

// Fitting is slow, so only this many of the likeliest lasting groups are tried, and of the passing.
const most_trials = 3

// What a curve has to explain beyond chance, in chi-squared, since it's the best of many. The
// newest cohorts fit any curve, so it takes more to say that they've come back to the old one.
const lasting_cost = 8.0
const passing_cost = 14.0

// Cohorts that could leave the curve that they're on.
data Group { rows: List<Int>, cost: F64 }

// Two or more cohorts from one on. One odd first cohort isn't a change in the rest.
fn lasting_groups(sharing: [Int]) -> List<Group> {
  List.filled_by(max(sharing.size - 3, 0), at => Group {
    rows: sharing[at + 2..].list(),
    cost: lasting_cost,
  })
}

// The first cohort, or a run with others on both sides.
fn passing_groups(sharing: [Int]) -> List<Group> {
  var groups = List<Group>()
  for start in 0..sharing.size - 1 {
    longest = if start == 0 { 1 } else { min(longest_run, sharing.size - start - 1) }
    for size in 1..=longest {
      groups.push(Group { rows: sharing[start..start + size].list(), cost: passing_cost })
    }
  }

  groups
}

// Cells on their curves, and what's left to explain if every calendar week has its own effect.
data Trial {
  cells: List<Cell>,
  free: FreeFit,
  deviance: F64,
  effects: Int,  // How many of them were free to vary.
  noise: F64,    // How far cells stray from the fit. It's at least a Poisson count's, which is 1.
}

fn Trial.new(take cells: List<Cell>) -> Trial {
  free = fit.free(cells)
  var deviance = 0.0, misfit = 0.0, fitted_cells = 0
  for cell in cells {
    expected = free.expected(cell)
    if expected <= 0.0 { continue }
    if cell.active > 0.0 {
      deviance += 2.0 * cell.active * (cell.active / expected).ln()
    }

    misfit += (cell.active - expected).powi(2) / expected
    fitted_cells += 1
  }

  // Each curve's scale, the weeks' scale and a drift can be moved between the effects.
  movable = Set.of(cells.map(cell => cell.curve)).size + 2
  supported = (free.rows + free.columns + free.diagonals).count(effect => effect.support > 0.0)
  effects = supported - movable
  noise = max(misfit / F64(max(fitted_cells - effects, 1)), 1.0)
  Trial { cells, free, deviance, effects, noise }
}

// How far a chi-squared is above three standard errors.
fn excess(chi_squared: F64, freedom: Int) -> F64? {
  if freedom < 1 { return none }
  chi_squared - F64(freedom) - evidence.least_flag_score * (2.0 * F64(freedom)).sqrt()
}

fn gain(before: Trial, after: Trial) -> F64? {
  excess((before.deviance - after.deviance) / after.noise, after.effects - before.effects)
}

// About what a group would gain, going by how far it strays from the fit at each age.
fn promise(group: Group, by_row: Map<Int, List<Cell>>, trial: Trial) -> F64? {
  oldest = by_row[group.rows[0]]
  var observed = List.filled(oldest.size, 0.0), expected = List.filled(oldest.size, 0.0)
  for row in group.rows {
    for at, cell in by_row[row] {
      observed[at] += cell.active
      expected[at] += trial.free.expected(cell)
    }
  }

  var chi_squared = 0.0, ages = 0
  for at, cell in oldest {
    // An age says nothing if the group has almost none of its active users, or almost all.
    variance = expected[at] * (1.0 - expected[at] / trial.free.columns[cell.column()].support)
    if not (variance > 0.01) { continue }
    chi_squared += (observed[at] - expected[at]).powi(2) / variance
    ages += 1
  }

  excess(chi_squared / trial.noise, ages - 1)
}

fn likely_groups(trial: Trial) -> List<Group> {
  by_row = trial.cells.group_by(cell => cell.row)
  by_curve = by_row.keys().group_by(row => by_row[row][0].curve).values()
  [by_curve.flat_map(lasting_groups), by_curve.flat_map(passing_groups)].flat_map(groups => {
    scored = groups.filter_map(group => (try promise(group, by_row, trial), group))
    scored.sorted_by(((score, _)) => -score).first_items(most_trials).map(((_, group)) => group)
  })
}

// One odd cell isn't a curve, and nor is an outage that hit cohorts unevenly. So the gain has to
// hold without the week that adds most to it, and without any that can't be evened out.
fn is_robust(before: Trial, after: Trial) -> Bool {
  var gains = Map<Week, F64>()
  for at, cell in before.cells {
    was = cell.active.sqrt() - before.free.expected(cell).sqrt()
    now = cell.active.sqrt() - after.free.expected(after.cells[at]).sqrt()
    gains.get_or_insert(cell.week, 0.0) += was * was - now * now
  }

  furthest = gains.keys().max_by(week => gains[week])
  kept = diagonals.fitted_weeks(after.cells)
  rest = [before.cells, after.cells].map(cells => {
    Trial(cells.filter(cell => cell.week != furthest and kept.has(cell.week)))
  })

  gain(rest[0], rest[1]) is some(left) and left > lasting_cost
}

fn with_another_curve(before: Trial) -> Trial? {
  curve = before.free.columns.size + 1
  scored = likely_groups(before).filter_map(group => {
    moved = Set.of(group.rows)
    after = Trial(before.cells.map(cell => if moved.has(cell.row) {
      Cell { ..cell, curve }
    } else {
      cell
    }))

    (try gain(before, after) - group.cost, after)
  })

  (score, best) = try scored.max_by(((score, _)) => score)
  if score > 0.0 and is_robust(before, best) { best } else { none }
}

// A curve has to explain what no calendar weeks could, so a slump isn't taken for one.
pub fn separate(take cells: List<Cell>) -> List<Cell> {
  var best = Trial(cells)
  for _ in 1..most_curves { best = with_another_curve(best) else break }
  best.cells
}

// A curve's height over the first curve's, at the ages of these cells on it.
fn height(cells: [Cell], fitted: Fit) -> F64? {
  on_first = fitted.moved_to(0, cells.filter(cell => fitted.knows_age(cell)))
  on_own = fitted.moved_to((try cells.first()).curve, on_first)
  evidence.ratio(fitted.weight(on_own), fitted.weight(on_first))
}

// Scales each curve to match the first, so that row effects can be compared across curves. That's
// at the ages that the newer half has reached, which the headline is about, if it has any of them.
// Cohorts whose curve can't be matched are left with nothing to be judged by.
pub fn on_one_scale(fitted: Fit, cells: [Cell]) -> Fit {
  var scaled = copy fitted
  for curve, own in cells.group_by(cell => cell.curve) {
    if curve == 0 { continue }
    newer = own.filter(cell => cell.row >= fitted.rows.size / 2)
    times = height(newer, fitted) else height(own, fitted) else 0.0
    for row in Set.of(own.map(cell => cell.row)) {
      edit effect = scaled.rows[row]
      effect.factor *= times
      effect.exposure = evidence.ratio(effect.exposure, times) else 0.0
    }

    for column in Set.of(own.map(cell => cell.column())) {
      edit effect = scaled.columns[column]
      effect.factor = evidence.ratio(effect.factor, times) else 0.0
      effect.exposure *= times
    }
  }

  scaled
}
