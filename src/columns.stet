// Finds the ages at which every cohort falls away or comes back, as when a trial ends or a monthly
// bill arrives. Retention always declines, so a column is compared with the curve around it.
import ./evidence { Comparison, Direction, Noise }
import ./fit { Cell, Effect, Fit }

pub data AgeEffect { age: Int, ratio: F64, flag: Direction }

// A column effect that other columns suggest, and the relative variance of that estimate.
data Forecast { factor: F64, error: F64 }

// Retention curves flatten, so a column should lose no more than the one before it did.
fn lowest_forecast(earlier: Effect, previous: Effect) -> Forecast? {
  if earlier.support == 0.0 or previous.support == 0.0 { return none }
  Forecast {
    factor: min(previous.factor * previous.factor / earlier.factor, earlier.factor),
    error: 4.0 / previous.support + 1.0 / earlier.support,
  }
}

fn highest_forecast(previous: Effect, next: Effect) -> Forecast? {
  if previous.support == 0.0 or next.support == 0.0 { return none }
  higher = if previous.factor > next.factor { previous } else { next }
  Forecast { factor: higher.factor, error: 1.0 / higher.support }
}

fn beyond(forecast: Forecast?, flag: Direction, column: [Cell], fitted: Fit) -> AgeEffect? {
  Forecast { factor, error } = try forecast
  cells = column.filter(cell => fitted.rows[cell.row].support > 0.0).map(cell => {
    expected = fitted.expected_at(cell, fitted.rows[cell.row].factor * factor)
    Comparison { observed: cell.active, expected, variance: expected }
  })

  noise = Noise { baseline: error }
  if evidence.departure(cells, noise) != flag { return none }
  AgeEffect { age: column[0].column + 1, ratio: try evidence.total(cells, noise).ratio(), flag }
}

// The unusual ages, in order.
pub fn effects(cells: [Cell], fitted: Fit) -> List<AgeEffect> {
  by_column = cells.filter(cell => fitted.is_ordinary(cell)).group_by(cell => cell.column)
  curve = fitted.columns
  var found = List<AgeEffect>()
  for at in 1..curve.size {
    column = by_column.get(at) else continue

    // Coming down from a bump isn't a drop.
    follows_bump = found.last() is some(last) and last.age == at and last.flag is :high
    floor = if at < 2 or follows_bump {
      none
    } else {
      lowest_forecast(curve[at - 2], curve[at - 1])
    }

    ceiling = if at + 1 < curve.size {
      highest_forecast(curve[at - 1], curve[at + 1])
    } else {
      none
    }

    unusual = beyond(floor, :low, column, fitted) else beyond(ceiling, :high, column, fitted)
    if unusual is some(effect) { found.push(effect) }
  }

  found
}
