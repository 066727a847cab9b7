import ./planted { staged }
import ./report { Settings }
import ./sample
import ./triangle { Cohort, Triangle }

fn report_of(counts: Triangle, settings: Settings = Settings {}) -> Report {
  log = planted.log_of(counts)
  report.build(log, Settings { ..settings, as_of: log.cutoff })
}

// Cohorts from 2025-01-06 on, each given as its size and its active users at each finished age.
fn table_of(rows: [(Int, List<Int>)]) -> Triangle {
  first = weeks.week_of(sample.start)
  cohorts = List.filled_by(rows.size, row => {
    Cohort { week: first + row, size: rows[row].0, finished: rows[row].1, so_far: 0 }
  })

  Triangle { current: first + rows[0].1.size + 1, cohorts }
}

const four_cohorts = table_of([
  (50, [30, 22, 20, 20, 20, 20]),
  (50, [29, 25, 21, 21, 21]),
  (40, [24, 16, 15, 15]),
  (60, [35, 26, 24]),
])

test "the best and the worst are named, among the cohorts that are shown" {
  expect lines(report_of(four_cohorts), 2)
    == ["Best at W2: cohort of 2025-01-13, 50%.", "Worst at W2: cohort of 2025-01-20, 40%."]
  expect lines(report_of(four_cohorts, Settings { since: sample.start + 14 }), 2)
    == ["Best at W2: cohort of 2025-01-27, 43%.", "Worst at W2: cohort of 2025-01-20, 40%."]
}

test "exact shares are compared, and a tie goes to the newer cohort" {
  close = report_of(table_of([
    (149, [75, 60, 60, 60, 60, 60]),
    (100, [50, 40, 40, 40, 40]),
    (50, [25, 18, 18, 18]),
    (100, [50, 36, 36]),
  ]))
  expect lines(close, 2)
    == ["Best at W2: cohort of 2025-01-06, 40%.", "Worst at W2: cohort of 2025-01-27, 36%."]

  // Shares that only round to the same percentage aren't level.
  expect lines(close, 1)
    == ["Best at W1: cohort of 2025-01-06, 50%.", "Worst at W1: cohort of 2025-01-27, 50%."]
  expect lines(report_of(four_cohorts), 1)[0] == "Best at W1: cohort of 2025-01-20, 60%."
}

test "cohorts with one share are level, and it takes two to rank" {
  alike = report_of(table_of([
    (40, [20, 16, 16, 16, 16, 16]),
    (60, [30, 24, 24, 24, 24]),
    (50, [25, 20, 20, 20]),
  ]))
  expect lines(alike, 1) == ["The cohorts are level at W1: 50%."]

  // The third cohort's fifth week is unfinished, and so is the second's sixth.
  expect lines(alike, 5) == ["The cohorts are level at W5: 40%."]
  age = each(6, 7, 12, Int.max_value())
  expect lines(alike, age) == ["Too few cohorts to rank at W{age}."]
}

test "a cohort below the minimum size is neither the best nor the worst" {
  counts = staged([(1, 30, 0.5), (1, 29, 1.0), (1, 29, 0.0), (1, 30, 0.4)]).counted()
  expect lines(report_of(counts), 1)
    == ["Best at W1: cohort of 2025-01-06, 50%.", "Worst at W1: cohort of 2025-01-27, 40%."]
  expect lines(report_of(counts, Settings { min_size: 29 }), 1)
    == ["Best at W1: cohort of 2025-01-13, 100%.", "Worst at W1: cohort of 2025-01-20, 0%."]
  expect lines(report_of(counts), 2) == ["Too few cohorts to rank at W2."]
}
