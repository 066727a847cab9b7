// Decides whether a row, a column or a diagonal really departs from what was expected of it.
import sorted

// To be flagged, a pattern has to be both large enough to matter and too large to be chance.
pub const least_flag_change = 0.15
pub const least_flag_score = 3.0

// What's left of it without its most extreme cell is held to a lower score.
const least_score_of_rest = 2.0

pub type Direction = low | high

pub fn Direction.sign(self) -> F64 {
  if self is :low { -1.0 } else { 1.0 }
}

// Whether a value is beyond a level in this direction, by at least this fraction of it.
pub fn Direction.is_off(self, value: F64, level: F64, change: F64) -> Bool {
  value != level and @sign() * (value - level) >= change * level
}

// A cell's active users, beside the number expected and the variance of their difference.
pub data Comparison { observed: F64, expected: F64, variance: F64 }

// How the errors of several cells add up.
pub data Noise {
  // Cells with the same users may all err together, and the worst case is assumed.
  has_same_users: Bool = false,
  // The relative variance of an estimate that every cell's expectation rests on.
  baseline: F64 = 0.0,
}

pub fn total(cells: [Comparison], noise: Noise) -> Comparison {
  expected = cells.sum(cell => cell.expected)
  variance = if noise.has_same_users {
    cells.sum(cell => cell.variance.sqrt()).powi(2)
  } else {
    cells.sum(cell => cell.variance)
  }

  Comparison {
    observed: cells.sum(cell => cell.observed),
    expected,
    variance: variance + noise.baseline * expected * expected,
  }
}

pub fn ratio(part: F64, whole: F64) -> F64? {
  if whole > 0.0 { part / whole } else { none }
}

pub fn Comparison.ratio(self) -> F64? { ratio(@observed, @expected) }

pub fn Comparison.scaled(self, factor: F64) -> Comparison {
  Comparison {
    observed: @observed * factor,
    expected: @expected * factor,
    variance: @variance * factor * factor,
  }
}

pub fn Comparison.relative_variance(self) -> F64? { ratio(@variance, @expected * @expected) }

// Which way the count is off, if it's by at least this fraction and this many standard errors.
pub fn Comparison.direction(self, change: F64, score: F64) -> Direction? {
  times = try @ratio()

  // A small count has a long upper tail, so an excess is measured against its own variance.
  margin = score * (@variance * max(times, 1.0)).sqrt()
  if (times - 1.0).abs() < change or (@observed - @expected).abs() < margin { return none }
  if times < 1.0 { :low } else { :high }
}

pub fn Comparison.clear_direction(self) -> Direction? {
  @direction(least_flag_change, least_flag_score)
}

// One odd cell is in a row, a column and a diagonal alike, so it says nothing about any of them.
// The cells only depart if they still do without the one that's furthest out.
pub fn departure(cells: [Comparison], noise: Noise, score: F64 = least_flag_score) -> Direction? {
  direction = try total(cells, noise).direction(least_flag_change, score)
  furthest = try cells.find_max_by(cell => direction.sign() * (cell.observed - cell.expected))
  rest = total(cells[..furthest] + cells[furthest + 1..], noise)
  if rest.direction(least_flag_change, least_score_of_rest) == direction { direction } else { none }
}

pub fn median(values: [F64]) -> F64? { (try sorted.quantiles(values, [0.5]))[0] }
