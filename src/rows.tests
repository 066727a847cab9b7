import ./diagonals
import ./planted
import ./sample { Plan }

const plain = Plan { weeks: 12, users: 600 }

fn effects_of(counts: Triangle, min_size: Int) -> List<CohortEffect> {
  cells = fit.finished_cells(counts)
  fitted = diagonals.fit_log(cells).evened
  effects(counts, cells, fitted, min_size)
}

fn flagged(plan: Plan, min_size: Int = 30) -> List<(Int, Direction)> {
  effects_of(planted.counted(plan), min_size)
    .filter_map(effect => effect.flag.map(flag => (effect.row, flag)))
}

test "a poor cohort is found once it has two finished weeks" {
  cohort = each(0..=8)
  plan = Plan { ..plain, cohort_factors: Map.of_pairs([(cohort, each(0.0, 0.5))]) }
  expect flagged(plan) == [(cohort, :low)]
}

test "a strong cohort is found, and measured" {
  plan = Plan { ..plain, cohort_factors: Map.of_pairs([(4, 1.45)]) }
  expect flagged(plan) == [(4, :high)]
  ratio = effects_of(planted.counted(plan), 30)[4].to_neighbors else panic("it has neighbors")
  expect 1.3 < ratio < 1.6
}

test "an outage isn't blamed on a cohort, even one that has seen little else" {
  plan = Plan { ..plain, week_factors: Map.of_pairs([(each(1..=10), each(0.0, 0.4))]) }
  expect flagged(plan).is_empty()
}

test "a poor cohort is found through an outage" {
  plan = Plan {
    ..plain,
    cohort_factors: Map.of_pairs([(6, 0.5)]),
    week_factors: Map.of_pairs([(8, 0.3)]),
  }

  expect flagged(plan) == [(6, :low)]
}

test "neither a trend nor a lasting step singles out a cohort" {
  expect flagged(Plan { ..plain, gain: 0.4 }).is_empty()
  step = Map.of_pairs(List.filled_by(8, at => (at + 8, 0.5)))
  expect flagged(Plan { ..plain, weeks: 16, cohort_factors: step }).is_empty()
}

test "a cohort is judged at the minimum size, and not below it" {
  plan = Plan {
    ..plain,
    cohort_factors: Map.of_pairs([(3, 0.0)]),
    size_factors: Map.of_pairs([(3, 0.2)]),
  }

  size = planted.counted(plan).cohorts[3].size
  expect flagged(plan, min_size: size) == [(3, :low)]
  expect flagged(plan, min_size: size + 1).is_empty()
}
