// Fits share = row effect × column effect to the finished cells, apart from those in calendar weeks
// that are set aside. A week's diagonal effect is then how its cells compare with that product.
//
// A free effect for every diagonal as well would have no single answer, since a steady drift can be
// moved between rows, columns and diagonals without changing any cell. Taking most weeks as
// ordinary settles that.
import ./triangle { Triangle }
import ./weeks { Week }

const max_rounds = 200
const tolerance = 1e-7

// The factor for one row or column, and the number of active users that it was estimated from.
pub data Effect { factor: F64 = 1.0, support: F64 = 0.0 }

pub data Fit {
  set_aside: Set<Week>,
  rows: List<Effect>,     // One for each cohort.
  columns: List<Effect>,  // For ages 1, 2, …
}

// A finished cell.
pub data Cell { row: Int, column: Int, week: Week, users: F64, active: F64 }

// The fit and the findings see the counts only through these cells.
pub fn finished_cells(counts: Triangle) -> List<Cell> {
  var cells = List<Cell>()
  for row, cohort in counts.cohorts {
    for column, active in cohort.finished {
      week = cohort.week + column + 1
      cells.push(Cell { row, column, week, users: F64(cohort.size), active: F64(active) })
    }
  }

  cells
}

// Scales each factor so that its line's expected total is the observed one, and returns the largest
// change. `exposures` are those totals at a factor of 1.
fn rescale(edit effects: [Effect], exposures: [F64]) -> F64 {
  var largest = 0.0
  for at, exposure in exposures {
    factor = if exposure > 0.0 { effects[at].support / exposure } else { 0.0 }
    largest = max(largest, (factor - effects[at].factor).abs())
    effects[at].factor = factor
  }

  largest
}

// Iterative proportional fitting. A line with no active users to go by gets a factor of 0.
pub fn fit(cells: [Cell], set_aside: Set<Week>) -> Fit {
  var rows = List<Effect>(), columns = List<Effect>(), ordinary = List<Cell>()
  for cell in cells {
    rows.grow_to(cell.row + 1, Effect {})
    columns.grow_to(cell.column + 1, Effect {})
    if set_aside.has(cell.week) { continue }
    rows[cell.row].support += cell.active
    columns[cell.column].support += cell.active
    ordinary.push(cell)
  }

  for _ in 0..max_rounds {
    var by_column = List.filled(columns.size, 0.0), by_row = List.filled(rows.size, 0.0)
    for cell in ordinary { by_column[cell.column] += cell.users * rows[cell.row].factor }
    _ = rescale(edit columns, by_column)
    for cell in ordinary { by_row[cell.row] += cell.users * columns[cell.column].factor }
    if rescale(edit rows, by_row) < tolerance { break }
  }

  Fit { set_aside, rows, columns }
}

pub fn Fit.is_ordinary(self, cell: Cell) -> Bool { not @set_aside.has(cell.week) }

// The active users that a cell would have at this share, which can't be more than everyone.
pub fn Cell.expected_at(self, share: F64) -> F64 { @users * min(share, 1.0) }

// The active users that a cell would have in an ordinary week.
pub fn Fit.expected(self, cell: Cell) -> F64 {
  cell.expected_at(@rows[cell.row].factor * @columns[cell.column].factor)
}
