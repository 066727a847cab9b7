// Finds the pool's unusual weeks, with its mix allowed for.
//
// If its sign-ups drift toward segments that leave faster, its cells bend away from any one curve.
// A plain fit blames the calendar, and evening out those weeks would make a verdict of the mix.
part of like_for_like

// The segments' shares and the turnouts are each measured by the other, in turn.
const pool_rounds = 3

// A cell of the pool. It would have the expected number if each user were as active as their
// segment's half at that age.
data Total { signup: Week, age: Int, users: F64 = 0.0, active: F64 = 0.0, expected: F64 = 0.0 }

// Adds up one half of each segment, row by row.
fn totals(halves: [List<Cohort>], calendar: Calendar) -> List<Total> {
  var cells = Map<(Week, Int), Total>()
  for half in halves {
    // If every week at an age is left out, its cells still have to show that they're unusual.
    shares = List.filled_by(half[0].finished.size, at => {
      seen = tallies.of_cohorts(half, at + 1, calendar)
        else tallies.of_cohorts(half, at + 1, Calendar {})
      seen?.share() else panic("its first cohort has this age")
    })

    for cohort in half {
      for at, active in cohort.finished {
        edit cell =
          cells.get_or_insert((cohort.week, at), Total { signup: cohort.week, age: at + 1 })
        cell.users += F64(cohort.size)
        cell.active += F64(active)
        cell.expected += F64(cohort.size) * shares[at]
      }
    }
  }

  cells.values().sorted_by(cell => (cell.signup, cell.age))
}

// An age's users are shared out among its cells by how active they're expected to be.
fn weighted(half: [Total], first: Week, curve: Int) -> List<Cell> {
  by_age = half.group_by(cell => cell.age)
  half.map(cell => {
    alike = by_age[cell.age]
    weight = evidence.ratio(cell.expected, alike.sum(other => other.expected))
    Cell {
      row: cell.signup - first,
      age: cell.age,
      diagonal: cell.signup + cell.age - first - 1,
      week: cell.signup + cell.age,
      users: if weight is some(own) { own * alike.sum(other => other.users) } else { cell.users },
      active: cell.active,
      curve,
    }
  })
}

// The halves may differ in their mix, so each has its own curve.
fn pool_cells(older: [Total], newer: [Total]) -> List<Cell> {
  first = older[0].signup
  last_age = older.map(cell => cell.age).max() else panic("a half has a cell")
  weighted(older, first, curve: 0) + weighted(newer, first, curve: last_age + 1)
}

// The cells of these segments together, and their unusual weeks.
fn fit_pool(pairs: [Pair], whole: Calendar) -> (List<Cell>, Calendar) {
  require pairs.size > 0

  (older, newer) = (pairs.map(one => one.older), pairs.map(one => one.newer))
  var cells = List<Cell>(), calendar = Calendar {}
  for _ in 0..pool_rounds {
    cells = pool_cells(totals(older, calendar), totals(newer, calendar))
    calendar = diagonals.pool_calendar(cells, whole)
  }

  (cells, calendar)
}
