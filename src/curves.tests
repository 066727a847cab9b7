import ./planted { Bend, Exact, bent, in_a_row }
import ./sample { Plan }
import ./triangle { Triangle }

const plain = Exact { users: 100_000, shares: List.filled(16, 0.5), decay: 0.3 }

// The rows on each curve.
fn sharing(counts: Triangle) -> List<List<Int>> {
  by_curve = separate(fit.finished_cells(counts)).group_by(cell => cell.curve)
  by_curve.values().map(cells => Set.of(cells.map(cell => cell.row)).keys())
}

test "a passing run and a lasting change each get a curve" {
  var bends = bent(10, 6, :slower)
  for row in 3..5 { bends[row] = :faster }
  expect sharing(Exact { ..plain, bends }.counted())
    == [[0, 1, 2, 5, 6, 7, 8, 9], [3, 4], [10, 11, 12, 13, 14, 15]]
}

test "neither a slump nor a step in the cohorts' level gets one" {
  shares = planted.stretches([(9, 0.5), (7, each(0.5, 0.2))])
  week_factors = in_a_row(each(1, 6, 12), 5, each(0.0, 0.5))
  expect sharing(Exact { ..plain, shares, week_factors }.counted()).size == 1
}

test "nor does an outage that hit newer users hardest" {
  var counts = plain.counted()
  weeks = in_a_row(each(6, 10, 14), each(1..=3), 0.3)
  for row, edit cohort in counts.cohorts {
    for at, edit active in cohort.finished {
      if weeks.has(row + at + 1) { active = active * (16 - row) / 20 }
    }
  }

  expect sharing(counts).size == 1
}

test "chance alone gives a curve in at most one log in twenty" {
  set_time_limit(120s)
  plan = Plan { weeks: each(8, 20), users: each(40, 200) }
  expect List
      .filled_by(40, seed => sharing(planted.counted(plan, seed)).size)
      .count(curves => curves > 1)
    <= 2
}
