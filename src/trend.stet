// Answers whether newer users stay longer, by comparing the newer half of the cohorts with the
// older half at the same ages. Small cohorts and passing changes are left out. An unusual week
// counts as it would have at an ordinary turnout.
import ./evidence { Comparison, Direction, Noise }
import ./fit { Cell, Fit }
import ./rows { CohortEffect }
import ./triangle { Share, Triangle }
import ./weeks { Week }

// This is one question and not a search, so it takes less evidence than a flag does.
const least_change = 0.03
const least_score = 2.0

// With one cohort in a half, this would be a verdict on that cohort.
const least_cohorts = 4

pub data Trend {
  split: Week,            // The first of the newer cohorts.
  ratio: F64,             // The newer cohorts' activity over the older ones'.
  direction: Direction?,  // None if there's no clear difference.
  older: List<Share>,     // Average curves, for ages 1, 2, …
  newer: List<Share>,
}

fn average_curve(half: [List<Cell>], counts: Triangle, fitted: Fit) -> List<Share> {
  var curve = List<Share>()
  for cell in half.flat_map(row => row.filter(cell => fitted.is_fitted(cell))) {
    cohort = counts.cohorts[cell.row]
    curve.grow_to(cell.column + 1, Share {})

    // Chance can scale a cell past everyone in its cohort, which no share can be.
    corrected = (cell.active / fitted.turnout(cell)).round().to_int_clamped(0, cohort.size)
    curve[cell.column].active += corrected
    curve[cell.column].users += cohort.size
  }

  curve
}

// The active users that these cells would have in ordinary weeks, at a row effect of 1.
fn weight(cells: [Cell], fitted: Fit) -> F64 {
  cells.sum(cell => cell.users * fitted.columns[cell.column].factor)
}

// The mean of something that each cohort has, such as its row effect.
fn mean(half: [List<Cell>], fitted: Fit, value: fn(Int) -> F64) -> F64 {
  half.sum(row => weight(row, fitted) * value(row[0].row)) / half.sum(row => weight(row, fitted))
}

// Each cohort has the weight that it would have had if all its weeks were ordinary.
fn compare(half: [List<Cell>], fitted: Fit, level: F64, noise: Noise) -> Comparison {
  cohorts = half.map(row => {
    scale = weight(row, fitted) / fitted.rows[row[0].row].exposure
    rows.compare_whole(row, fitted, level).scaled(scale)
  })

  evidence.total(cohorts, noise)
}

// In an erratic log, a lasting change may have only passing cohorts before it. They count even
// so, since there's nothing else to compare it with.
fn counted_rows(cohorts: [CohortEffect]) -> List<Int> {
  first = cohorts.first_where(effect => effect.standing is not :passing)
  counts_all = first is some(effect) and effect.standing is :lasting
  cohorts.filter(effect => counts_all or effect.standing is not :passing).map(effect => effect.row)
}

// This is none if there are too few cohorts, or nobody in the older ones came back.
pub fn find(counts: Triangle, cells: [Cell], fitted: Fit, cohorts: [CohortEffect]) -> Trend? {
  by_row = cells.group_by(cell => cell.row)
  counted = counted_rows(cohorts).map(row => by_row[row])
  if counted.size < least_cohorts { return none }

  older = counted[..counted.size / 2]
  newer = counted[counted.size / 2..]
  level = mean(older, fitted, row => fitted.rows[row].factor)
  weeks_apart = mean(newer, fitted, row => F64(counts.cohorts[row].week))
    - mean(older, fitted, row => F64(counts.cohorts[row].week))
  baseline = try compare(older, fitted, level, Noise {}).relative_variance()
    + fitted.drift_doubt * weeks_apart.powi(2)
  comparison = compare(newer, fitted, level, Noise { baseline })
  Trend {
    split: counts.cohorts[newer[0][0].row].week,
    ratio: try comparison.ratio(),
    direction: comparison.direction(least_change, least_score),
    older: average_curve(older, counts, fitted),
    newer: average_curve(newer, counts, fitted),
  }
}
