import ./planted
import ./sample { Plan }

fn effects_of(plan: Plan) -> List<WeekEffect> {
  cells = fit.finished_cells(planted.counted(plan))
  effects(cells, fit_log(cells).strict)
}

fn flagged(plan: Plan) -> List<(Int, Direction)> {
  effects_of(plan)
    .filter_map(effect => effect.flag.map(flag => (planted.number(effect.week), flag)))
}

fn with_weeks(factors: [(Int, F64)]) -> Plan {
  Plan { weeks: 12, users: 600, week_factors: Map.of_pairs(factors) }
}

test "an outage is found in any week that two cohorts lived through" {
  week = each(2..=10)
  expect flagged(with_weeks([(week, each(0.0, 0.5))])) == [(week, :low)]
}

test "an outage's depth is measured" {
  ratio = effects_of(with_weeks([(7, 0.5)]))[6].ratio else panic("the week has cells")
  expect 0.45 < ratio < 0.55
}

test "several unusual weeks are told from the ordinary ones between them" {
  expect flagged(with_weeks([(5, 0.3), (7, 0.5), (9, 1.3)])) == [(5, :low), (7, :low), (9, :high)]
  expect flagged(with_weeks([(8, 0.5), (9, 0.5), (10, 0.5)])) == [(8, :low), (9, :low), (10, :low)]
}

test "a poor cohort isn't blamed on a week, even if it's most of the users" {
  cohort = each(0..=9)
  plan = Plan {
    ..with_weeks([]),
    cohort_factors: Map.of_pairs([(cohort, 0.4)]),
    size_factors: Map.of_pairs([(cohort, 12.0)]),
  }

  expect flagged(plan).is_empty()
}

test "a steady gain isn't a run of good weeks" {
  expect flagged(Plan { ..with_weeks([]), gain: 0.5 }).is_empty()
}
