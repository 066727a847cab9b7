// Fits share = row effect × column effect × diagonal effect to the finished cells.
//
// That has no single answer, since a steady drift can be moved between rows, columns and diagonals
// without changing any cell. Taking most calendar weeks as ordinary settles it, so there are two
// fits: `free` shows which weeks may be unusual, and `fit` goes by the others.
import ./calendar { Calendar }
import ./triangle { Triangle }
import ./weeks { Week }

const max_rounds = 200
const tolerance = 1e-7

// The effect of one row, column or diagonal.
pub data Effect {
  factor: F64 = 1.0,
  support: F64 = 0.0,   // The active users that it was estimated from.
  exposure: F64 = 0.0,  // The active users that there would be at a factor of 1.
}

pub data Fit {
  calendar: Calendar,
  rows: List<Effect>,     // One for each cohort.
  columns: List<Effect>,  // Each curve's ages 1, 2, …, with an empty column between curves.
  // Each row effect's relative variance, if users who leave never come back.
  row_doubts: List<F64>,
}

// All three kinds of effect, which include an arbitrary drift.
pub data FreeFit { rows: List<Effect>, columns: List<Effect>, diagonals: List<Effect> }

// A finished cell.
pub data Cell {
  row: Int,
  age: Int,
  diagonal: Int,
  week: Week,
  users: F64,
  active: F64,
  curve: Int = 0,  // Where its cohort's curve begins among the column effects.
}

pub fn Cell.column(self) -> Int { @curve + @age - 1 }

// The fit and the findings see the counts only through these cells.
pub fn finished_cells(counts: Triangle) -> List<Cell> {
  var cells = List<Cell>()
  for row, cohort in counts.cohorts {
    for at, active in cohort.finished {
      age = at + 1
      week = cohort.week + age
      diagonal = week - counts.cohorts[0].week - 1
      cells.push(Cell { row, age, diagonal, week, users: F64(cohort.size), active: F64(active) })
    }
  }

  cells
}

// If the oldest cohorts only came back at ages that no later one has reached, their row effects go
// to 0 and those columns' to infinity. So those visits are taken out, unless they're most of the
// log.
pub fn without_unmatched_visits(cells: [Cell]) -> List<Cell> {
  total = cells.sum(cell => cell.active)
  var first_matched = 0, earliest_age = Int.max_value(), active = 0.0
  for row, own in cells.group_by(cell => cell.row) {
    if earliest_age > own.size and active < total / 2.0 { first_matched = row }
    if own.first_where(cell => cell.active > 0.0) is some(first) {
      earliest_age = min(earliest_age, first.age)
    }

    active += own.sum(cell => cell.active)
  }

  cells.map(cell => if cell.row < first_matched { Cell { ..cell, active: 0.0 } } else { cell })
}

// One effect for each line of cells, supported by those that are known.
fn unfitted(cells: [Cell], known: [Cell], line: fn(Cell) -> Int) -> List<Effect> {
  var effects = List<Effect>()
  for cell in cells { effects.grow_to(line(cell) + 1, Effect {}) }
  for cell in known { effects[line(cell)].support += cell.active }
  effects
}

// One step of iterative proportional fitting. It makes each line's expected total the observed one,
// given the product of a cell's `other` effects, and returns the largest change. A line with no
// active users to go by gets a factor of 0.
fn rescale(
  edit effects: [Effect],
  cells: [Cell],
  line: fn(Cell) -> Int,
  other: fn(Cell) -> F64,
) -> F64 {
  for edit effect in effects { effect.exposure = 0.0 }
  for cell in cells { effects[line(cell)].exposure += cell.users * other(cell) }

  var largest = 0.0
  for edit effect in effects {
    factor = if effect.exposure > 0.0 { effect.support / effect.exposure } else { 0.0 }
    largest = max(largest, (factor - effect.factor).abs())
    effect.factor = factor
  }

  largest
}

// The relative variance of a row's total, if each of its cells has all the users of a smaller one.
// A few who stay for a year then count fifty times each.
fn row_doubt(own: [Cell], row: Effect, columns: [Effect]) -> F64 {
  if row.support == 0.0 { return 0.0 }
  var shared = 0.0
  counts = own.map(cell => cell.users * row.factor * columns[cell.column()].factor)
  for larger, count in counts.sorted_by(one => -one) { shared += F64(2 * larger + 1) * count }
  shared / row.support.powi(2) - F64(own.size) / own.sum(cell => cell.users)
}

// Fits rows and columns to the weeks that aren't left out, each at its turnout.
pub fn fit(cells: [Cell], take calendar: Calendar = Calendar {}) -> Fit {
  known = cells.filter_map(cell => match calendar.status(cell.week) {
    :ordinary => cell
    :mildly_off(turnout) | :evened_out(turnout) => Cell { ..cell, users: cell.users * turnout }
    :left_out => none
  })

  var rows = unfitted(cells, known, cell => cell.row)
  var columns = unfitted(cells, known, cell => cell.column())

  // With most weeks left out, it takes more rounds to settle, and each is that much quicker.
  for _ in 0..max_rounds * max(cells.size / (known.size + columns.size + 1), 1) {
    _ = rescale(edit columns, known, cell => cell.column(), cell => rows[cell.row].factor)
    change = rescale(edit rows, known, cell => cell.row, cell => columns[cell.column()].factor)
    if change < tolerance { break }
  }

  var row_doubts = List.filled(rows.size, 0.0)
  for own in known.chunks_by(cell => cell.row) {
    row_doubts[own[0].row] = row_doubt(own, rows[own[0].row], columns)
  }

  Fit { calendar, rows, columns, row_doubts }
}

// The weeks in which nobody at all was active.
pub fn silent_weeks(cells: [Cell]) -> List<Week> {
  heard = Set.of(cells.filter(cell => cell.active > 0.0).map(cell => cell.week))
  Set.of(cells.map(cell => cell.week).filter(week => not heard.has(week))).keys()
}

// It starts from every week being ordinary unless it's silent, and so keeps to that where the cells
// can't tell, as in the weeks when a first cohort was alone.
pub fn free(cells: [Cell]) -> FreeFit {
  start = fit(cells, calendar.leaving_out(silent_weeks(cells)))
  var rows = start.rows, columns = start.columns
  var diagonals = unfitted(cells, known: cells, cell => cell.diagonal)
  for edit effect in diagonals {
    if effect.support == 0.0 { effect.factor = 0.0 }
  }

  for _ in 0..max_rounds {
    _ = rescale(
      edit columns,
      cells,
      cell => cell.column(),
      cell => rows[cell.row].factor * diagonals[cell.diagonal].factor,
    )
    _ = rescale(
      edit rows,
      cells,
      cell => cell.row,
      cell => columns[cell.column()].factor * diagonals[cell.diagonal].factor,
    )
    change = rescale(
      edit diagonals,
      cells,
      cell => cell.diagonal,
      cell => rows[cell.row].factor * columns[cell.column()].factor,
    )
    if change < tolerance { break }
  }

  FreeFit { rows, columns, diagonals }
}

// These rows and columns, and each week's effect as they measure it.
pub fn Fit.with_diagonals(self, cells: [Cell]) -> FreeFit {
  var diagonals = unfitted(cells, known: cells, cell => cell.diagonal)
  _ = rescale(
    edit diagonals,
    cells,
    cell => cell.diagonal,
    cell => @rows[cell.row].factor * @columns[cell.column()].factor,
  )

  FreeFit { rows: @rows, columns: @columns, diagonals }
}

pub fn FreeFit.expected(self, cell: Cell) -> F64 {
  (row, column) = (@rows[cell.row], @columns[cell.column()])
  cell.users * row.factor * column.factor * @diagonals[cell.diagonal].factor
}

// The active users that a cell would have at this share, which can't be more than everyone.
fn Cell.expected_at(self, share: F64) -> F64 { @users * min(share, 1.0) }

// The active users that a cell would have in its own week, given its share in an ordinary one.
pub fn Fit.expected_at(self, cell: Cell, share: F64) -> F64 {
  cell.expected_at(share * @calendar.turnout(cell.week))
}

// The active users that a cell would have in an ordinary week.
pub fn Fit.expected(self, cell: Cell) -> F64 {
  cell.expected_at(@rows[cell.row].factor * @columns[cell.column()].factor)
}

// The active users that these cells would have in ordinary weeks, at a row effect of 1.
pub fn Fit.weight(self, cells: [Cell]) -> F64 {
  cells.sum(cell => cell.users * @columns[cell.column()].factor)
}

pub fn Fit.knows_age(self, cell: Cell) -> Bool {
  @columns.get(cell.column()) is some(effect) and effect.exposure > 0.0
}

// These cells as they'd be on a curve. Those from other curves are kept if it has their ages.
pub fn Fit.moved_to(self, curve: Int, cells: [Cell]) -> List<Cell> {
  cells.filter_map(cell => {
    moved = Cell { ..cell, curve }
    if cell.curve == curve or @knows_age(moved) { moved } else { none }
  })
}
