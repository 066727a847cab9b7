import ./diagonals
import ./planted
import ./sample { Plan }

const plain = Plan { weeks: 14, users: 800 }

fn trend_of(plan: Plan) -> Trend? {
  counts = planted.counted(plan)
  cells = fit.finished_cells(counts)
  fitted = diagonals.fit_log(cells).evened
  find(counts, cells, fitted, rows.effects(counts, cells, fitted, 30))
}

fn direction_of(plan: Plan) -> Direction? {
  (trend_of(plan) else panic("there's a trend")).direction
}

test "a gain is found and measured" {
  found = trend_of(Plan { ..plain, gain: 0.35 }) else panic("there's a trend")
  expect found.direction == :high and found.ratio is some(ratio) and 1.1 < ratio < 1.2
  expect planted.number(found.split) == 6
  expect (found.older.size, found.newer.size) == (12, 6)
}

test "a loss is found" { expect direction_of(Plan { ..plain, gain: -0.3 }) == :low }

test "youth, a late outage or one poor cohort isn't a trend" {
  expect direction_of(plain) is none
  expect direction_of(Plan { ..plain, week_factors: Map.of_pairs([(12, 0.1)]) }) is none
  expect direction_of(Plan { ..plain, cohort_factors: Map.of_pairs([(each(1, 9), 0.2)]) }) is none
}

test "there's no verdict on fewer than four cohorts, or on small ones" {
  expect trend_of(Plan { ..plain, weeks: 5 }) is none
  expect trend_of(Plan { ..plain, weeks: 6 }) is not none
  expect trend_of(Plan { ..plain, users: 20 }) is none
}

test "in ordinary weeks, each half's curve is the Average row of its own cohorts" {
  shares = List.filled_by(each(4, 7, 12), row => 0.5 + 0.01 * F64(row))
  counts = planted.Exact { users: 1000, shares, decay: 0.3 }.counted()
  cells = fit.finished_cells(counts)
  fitted = fit.fit(cells)
  found = find(counts, cells, fitted, rows.effects(counts, cells, fitted, 30))
    else panic("there's a trend")
  for (curve, is_older) in [(found.older, true), (found.newer, false)] {
    cohorts = counts.cohorts.filter(cohort => (cohort.week < found.split) == is_older)
    half = Triangle { ..counts, cohorts }
    expect curve == List.filled_by(half.oldest_age() - 1, at => half.average(at + 1))
  }
}

test "doubt about a slump can make a gap too close to call" {
  counts =
    planted.Exact { users: 10_000, shares: planted.stretches([(6, 0.5), (6, 0.55)]) }.counted()
  cells = fit.finished_cells(counts)
  drift_doubt = each(0.0, 1e-4)
  fitted = fit.fit(cells, Calendar { drift_doubt })
  found = find(counts, cells, fitted, rows.effects(counts, cells, fitted, 30))
    else panic("there's a trend")
  expect (found.direction is none) == (drift_doubt > 0.0)
}
