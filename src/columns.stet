// Finds the ages at which every cohort falls away or comes back, as when a trial ends or a monthly
// bill arrives. Retention always declines, so a column is compared with the curve around it.
import ./evidence { Comparison, Direction, Noise, least_flag_change }
import ./fit { Cell, Effect, Fit }

// A reminder on a fixed day after sign-up falls in one of two ages.
const longest_rise = 2

// Chance makes a faint rise before many a real drop. So a rise that's under 15% has to be this
// much of the fall after it, and of how far that goes below the curve from before the rise. If
// there's no such curve, it has to be more of the fall.
const least_rise_of_fall = 0.1
const least_rise_of_shortfall = 0.5
const least_early_rise_of_fall = 0.2

// About the most that a curve's steps differ by, from one age to the next, with no drop in them.
const most_flattening = 0.05

pub data AgeEffect { age: Int, ratio: F64, flag: Direction }

// A column effect that other columns suggest, and the relative variance of that estimate.
data Forecast { factor: F64, error: F64 }

// A cell's own curve, on which an age is given by its distance from the cell's.
data Curve {
  cell: Cell,
  columns: [Effect],
  found: [AgeEffect],  // The unusual ages before the cell's.
}

fn Curve.is_drop(self, age: Int) -> Bool {
  @found.any(effect => effect.age == @cell.age + age and effect.flag is :low)
}

// This is none if nobody was active at that age, or the log doesn't have it.
fn Curve.at(self, age: Int) -> Effect? {
  if @cell.age + age < 1 { return none }
  effect = try @columns.get(@cell.column() + age)
  if effect.support == 0.0 { none } else { effect }
}

fn Curve.level(self, age: Int) -> F64 { @at(age)?.factor else 0.0 }

// An age's level, over that of the one before it.
fn Curve.step(self, age: Int) -> F64? { (try @at(age)).factor / (try @at(age - 1)).factor }

// The step that the curve takes after an age, or the one after that if it's still dropping.
fn Curve.later_step(self, age: Int) -> F64 {
  first = @step(age + 1) else return 1.0
  second = @step(age + 2) else first
  min(if first < second * (1.0 - most_flattening) { second } else { first }, 1.0)
}

// Carries the curve on from an earlier age. Retention curves flatten, so a column should lose no
// more than that one did, or than the one before it if that was a drop.
fn Curve.carried_on(self, from: Int) -> Forecast? {
  (earlier, previous) = (try @at(from - 1), try @at(from))
  step = try @step(if from < -1 and @is_drop(from) { from - 1 } else { from })
  Forecast {
    factor: min(previous.factor * step.powi(-from), earlier.factor),
    error: 4.0 / previous.support + 1.0 / earlier.support,
  }
}

// How far an age has risen. Curves flatten, so one that loses less than later ones do has risen,
// even if it's no higher than the one before.
fn Curve.rise(self, age: Int) -> F64 { (@step(age) else 0.0) / @later_step(0) - 1.0 }

// Coming down from a rise isn't a drop, so after one this goes by the curve that was running before
// it. It's none if there's no telling where that was going, as after a rise at W2.
fn Curve.lowest_forecast(self) -> Forecast? {
  var lowest = try @carried_on(from: -1), rise = 0.0
  fall = 1.0 - @level(0) / lowest.factor
  for length in 1..=longest_rise {
    rise = max(rise, @rise(-length))
    running = @carried_on(from: -1 - length) else {
      if rise >= min(least_early_rise_of_fall * fall, least_flag_change) { return none }
      continue
    }

    shortfall = 1.0 - @level(0) / running.factor
    least_rise = max(least_rise_of_fall * fall, least_rise_of_shortfall * shortfall)
    if rise >= min(least_rise, least_flag_change) and running.factor < lowest.factor {
      lowest = running
    }
  }

  lowest
}

// Whether an age is clearly above the curve after it, carried back.
fn Curve.ends_rise(self, age: Int) -> Bool {
  (some(last), some(after), some(_)) = (@at(age), @at(age + 1), @at(age + 2)) else return false
  expected = last.exposure * after.factor / @later_step(age + 1)
  variance = expected + expected * expected / after.support
  Comparison { observed: last.support, expected, variance }.clear_direction() == :high
}

// The higher of the two ages around these, if they may be a rise.
fn Curve.around(self, first: Int, last: Int) -> Forecast? {
  (before, after) = (try @at(first - 1), try @at(last + 1))
  higher = if before.factor > after.factor { before } else { after }
  if [first, last].any(age => age != 0 and @level(age) <= higher.factor) { return none }

  // On a steep curve, the return from a dip is well above the ages on both sides of it too.
  follows_dip = @is_drop(first - 1) or before.factor < after.factor
  is_new_high = @level(first) > max(@level(first - 2), @level(first - 3))
  if follows_dip and not is_new_high and not @ends_rise(last) { return none }
  Forecast { factor: higher.factor, error: 1.0 / higher.support }
}

fn Curve.highest_forecast(self) -> Forecast? {
  @around(0, 1) else @around(-1, 0) else @around(0, 0)
}

// Each curve has its own forecast, and their errors add up in `doubt`.
fn beyond(
  flag: Direction,
  column: [Cell],
  fitted: Fit,
  found: [AgeEffect],
  forecast: fn(Curve) -> Forecast?,
) -> AgeEffect? {
  var cells = List<Comparison>(), doubt = 0.0
  known = column.filter(cell => fitted.rows[cell.row].support > 0.0)
  for _, alike in known.group_by(cell => cell.curve) {
    curve = Curve { cell: alike[0], columns: fitted.columns, found }
    Forecast { factor, error } = forecast(curve) else continue
    compared = alike.map(cell => {
      expected = fitted.expected_at(cell, fitted.rows[cell.row].factor * factor)
      Comparison { observed: cell.active, expected, variance: expected }
    })

    doubt += error * compared.sum(cell => cell.expected).powi(2)
    cells.append(compared)
  }

  noise = Noise { baseline: try evidence.ratio(doubt, cells.sum(cell => cell.expected).powi(2)) }
  if evidence.departure(cells, noise) != flag { return none }
  AgeEffect { age: column[0].age, ratio: try evidence.total(cells, noise).ratio(), flag }
}

// The unusual ages, in order.
pub fn effects(cells: [Cell], fitted: Fit) -> List<AgeEffect> {
  by_age =
    cells.filter(cell => not fitted.calendar.is_set_aside(cell.week)).group_by(cell => cell.age)
  var found = List<AgeEffect>()
  for age in by_age.keys().sorted() {
    column = by_age[age]

    // Later ages have fewer users, so a bump may only be clear against those next to it.
    unusual = beyond(:low, column, fitted, found, curve => curve.lowest_forecast())
      else beyond(:high, column, fitted, found, curve => curve.highest_forecast())
      else beyond(:high, column, fitted, found, curve => curve.around(0, 0))
    if unusual is some(effect) { found.push(effect) }
  }

  found
}
