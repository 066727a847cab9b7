// Answers whether newer users stay longer, by comparing the newer half of the cohorts with the
// older half at the same ages. Unusual cohorts and weeks are left out, as are small cohorts.
import ./evidence { Comparison, Direction, Noise }
import ./fit { Cell, Fit }
import ./rows { CohortEffect }
import ./triangle { Share, Triangle }
import ./weeks { Week }

// This is one question and not a search, so it takes less evidence than a flag does.
const least_change = 0.03
const least_score = 2.0

// With one cohort in a half, this would be a verdict on that cohort.
const least_cohorts = 4

pub data Trend {
  split: Week,            // The first of the newer cohorts.
  ratio: F64,             // The newer cohorts' activity over the older ones'.
  direction: Direction?,  // None if there's no clear difference.
  older: List<Share>,     // Average curves, for ages 1, 2, …
  newer: List<Share>,
}

fn average_curve(half: [List<Cell>], counts: Triangle) -> List<Share> {
  var curve = List<Share>()
  for cell in half.flat_map(row => row) {
    cohort = counts.cohorts[cell.row]
    curve.grow_to(cell.column + 1, Share {})
    curve[cell.column].active += cohort.finished[cell.column]
    curve[cell.column].users += cohort.size
  }

  curve
}

// The row effect that these cohorts would share.
fn level_of(half: [List<Cell>], fitted: Fit) -> F64 {
  cells = half.flat_map(row => row)
  cells.sum(cell => cell.active)
    / cells.sum(cell => cell.users * fitted.columns[cell.column].factor)
}

fn compare(half: [List<Cell>], fitted: Fit, level: F64, noise: Noise) -> Comparison {
  evidence.total(half.map(row => rows.compare_whole(row, fitted, level)), noise)
}

// This is none if there are too few cohorts, or nobody in the older ones came back.
pub fn find(counts: Triangle, cells: [Cell], fitted: Fit, cohorts: [CohortEffect]) -> Trend? {
  by_row = rows.ordinary_cells(cells, fitted)
  usual = cohorts.filter(effect => effect.flag is none).map(effect => by_row[effect.row])
  if usual.size < least_cohorts { return none }

  older = usual[..usual.size / 2]
  newer = usual[usual.size / 2..]
  level = level_of(older, fitted)
  baseline = try compare(older, fitted, level, Noise {}).relative_variance()
  comparison = compare(newer, fitted, level, Noise { baseline })
  Trend {
    split: counts.cohorts[newer[0][0].row].week,
    ratio: try comparison.ratio(),
    direction: comparison.direction(least_change, least_score),
    older: average_curve(older, counts),
    newer: average_curve(newer, counts),
  }
}
