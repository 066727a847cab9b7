import ./triangle { Cohort }

// Each cell is 1000 × (1, ½, 1, 2) by row × (0.4, 0.2, 0.1, 0.1) by column.
fn exact() -> Triangle {
  Triangle {
    current: 5,
    cohorts: [
      Cohort { week: 0, size: 1000, finished: [400, 200, 100, 100], so_far: 7 },
      Cohort { week: 1, size: 2000, finished: [400, 200, 100], so_far: 7 },
      Cohort { week: 2, size: 1000, finished: [400, 200], so_far: 7 },
      Cohort { week: 3, size: 500, finished: [400], so_far: 7 },
      Cohort { week: 4, size: 500, finished: [], so_far: 7 },
    ],
  }
}

fn is_close(a: F64, b: F64) -> Bool { (a - b).abs() < 0.001 }

test "row and column effects are recovered" {
  cells = finished_cells(exact())
  fitted = fit(cells)
  expect cells.size == 10
  expect cells.all(cell => is_close(fitted.expected(cell), cell.active))
  expect is_close(fitted.rows[1].factor / fitted.rows[0].factor, 0.5)
  expect is_close(fitted.columns[2].factor / fitted.columns[0].factor, 0.25)
}

test "a week that's left out doesn't move the fit" {
  var cells = finished_cells(exact())
  for edit cell in cells {
    if cell.week == 2 { cell.active = 0.0 }
  }

  fitted = fit(cells, calendar.leaving_out([2]))
  expect finished_cells(exact()).all(cell => is_close(fitted.expected(cell), cell.active))
}

test "where nobody came back, nobody is expected" {
  var cells = finished_cells(exact())
  for edit cell in cells { cell.active = 0.0 }
  fitted = fit(cells)
  expect cells.all(cell => fitted.expected(cell) == 0.0)
}

test "visits at ages that newer cohorts haven't reached stay in, if they're most of the log" {
  var cells = finished_cells(exact())
  for edit cell in cells {
    if cell.age < 3 {
      cell.active = if cell.row == 3 { 1.0 } else { 0.0 }
    }
  }

  expect without_unmatched_visits(cells) == cells
}
