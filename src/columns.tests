import ./diagonals
import ./planted
import ./sample { Plan }

const plain = Plan { weeks: 14, users: 1000 }

fn flagged(plan: Plan) -> List<(Int, Direction)> {
  cells = fit.finished_cells(planted.counted(plan))
  effects(cells, diagonals.fit_ordinary_weeks(cells)).map(effect => (effect.age, effect.flag))
}

test "a lasting drop is found just where it begins" {
  age = each(3, 5, 8)
  cliff = Map.of_pairs(List.filled_by(14, at => (at + age, 0.6)))
  expect flagged(Plan { ..plain, age_factors: cliff }) == [(age, :low)]
}

test "a bump or a dip is found, and the return from it isn't" {
  expect flagged(Plan { ..plain, age_factors: Map.of_pairs([(4, 1.5)]) }) == [(4, :high)]
  expect flagged(Plan { ..plain, age_factors: Map.of_pairs([(4, 0.5)]) }) == [(4, :low)]
}

test "an ordinary decline, an outage or a poor cohort isn't blamed on an age" {
  expect flagged(plain).is_empty()
  expect flagged(Plan { ..plain, week_factors: Map.of_pairs([(12, 0.2)]) }).is_empty()
  expect flagged(Plan { ..plain, cohort_factors: Map.of_pairs([(1, 0.3)]) }).is_empty()
}

test "a drop is found across cohorts that are on different curves" {
  cliff = Map.of_pairs(List.filled_by(14, at => (at + 4, 0.6)))
  cells = fit.finished_cells(planted.counted(Plan { ..plain, age_factors: cliff }))
    .map(cell => Cell { ..cell, curve: if cell.row < 6 { 0 } else { 13 } })
  found = effects(cells, diagonals.fit_ordinary_weeks(cells))
  expect found.map(effect => (effect.age, effect.flag)) == [(4, :low)]
  expect 0.55 < found[0].ratio < 0.7
}
