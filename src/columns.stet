// Finds the ages at which every cohort falls away or comes back, as when a trial ends or a monthly
// bill arrives. Retention always declines, so a column is compared with the curve around it.
import ./evidence { Comparison, Direction, Noise }
import ./fit { Cell, Effect, Fit }

pub data AgeEffect { age: Int, ratio: F64, flag: Direction }

// A column effect that other columns suggest, and the relative variance of that estimate.
data Forecast { factor: F64, error: F64 }

// Retention curves flatten, so a column should lose no more than the one before it did.
fn lowest_forecast(earlier: Effect, previous: Effect) -> Forecast? {
  if earlier.support == 0.0 or previous.support == 0.0 { return none }
  Forecast {
    factor: min(previous.factor * previous.factor / earlier.factor, earlier.factor),
    error: 4.0 / previous.support + 1.0 / earlier.support,
  }
}

fn highest_forecast(previous: Effect, next: Effect) -> Forecast? {
  if previous.support == 0.0 or next.support == 0.0 { return none }
  higher = if previous.factor > next.factor { previous } else { next }
  Forecast { factor: higher.factor, error: 1.0 / higher.support }
}

// The column effect so many ages from a cell's, on its own curve.
fn beside(cell: Cell, ages: Int, fitted: Fit) -> Effect {
  if cell.age + ages < 1 { return Effect {} }
  fitted.columns.get(cell.column() + ages) else Effect {}
}

fn forecast(cell: Cell, flag: Direction, fitted: Fit) -> Forecast? {
  previous = beside(cell, -1, fitted)
  match flag {
    :low => lowest_forecast(beside(cell, -2, fitted), previous)
    :high => highest_forecast(previous, beside(cell, 1, fitted))
  }
}

// Each curve has its own forecast, and their errors add up in `doubt`.
fn beyond(flag: Direction, column: [Cell], fitted: Fit) -> AgeEffect? {
  var cells = List<Comparison>(), doubt = 0.0
  known = column.filter(cell => fitted.rows[cell.row].support > 0.0)
  for _, alike in known.group_by(cell => cell.curve) {
    Forecast { factor, error } = forecast(alike[0], flag, fitted) else continue
    compared = alike.map(cell => {
      expected = fitted.expected_at(cell, fitted.rows[cell.row].factor * factor)
      Comparison { observed: cell.active, expected, variance: expected }
    })

    doubt += error * compared.sum(cell => cell.expected).powi(2)
    cells.append(compared)
  }

  noise = Noise { baseline: try evidence.ratio(doubt, cells.sum(cell => cell.expected).powi(2)) }
  if evidence.departure(cells, noise) != flag { return none }
  AgeEffect { age: column[0].age, ratio: try evidence.total(cells, noise).ratio(), flag }
}

// The unusual ages, in order.
pub fn effects(cells: [Cell], fitted: Fit) -> List<AgeEffect> {
  by_age = cells.filter(cell => fitted.is_ordinary(cell)).group_by(cell => cell.age)
  var found = List<AgeEffect>()
  for age in by_age.keys().sorted() {
    // Coming down from a bump isn't a drop.
    follows_bump = found.last() is some(last) and last.age == age - 1 and last.flag is :high
    drop = if follows_bump { none } else { beyond(:low, by_age[age], fitted) }
    unusual = drop else beyond(:high, by_age[age], fitted)
    if unusual is some(effect) { found.push(effect) }
  }

  found
}
