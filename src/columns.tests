import ./diagonals
import ./planted { in_a_row }
import ./sample { Plan }

const plain = Plan { weeks: 14, users: 1000 }

fn flagged(plan: Plan, seed: Int = 1) -> List<(Int, Direction)> {
  cells = fit.finished_cells(planted.counted(plan, seed))
  effects(cells, diagonals.fit_log(cells).strict).map(effect => (effect.age, effect.flag))
}

test "a lasting drop is found just where it begins" {
  age = each(3, 5, 8)
  cliff = Map.of_pairs(List.filled_by(14, at => (at + age, 0.6)))
  expect flagged(Plan { ..plain, age_factors: cliff }) == [(age, :low)]
}

test "a bump or a dip is found, and the return from it isn't" {
  expect flagged(Plan { ..plain, age_factors: Map.of_pairs([(4, 1.5)]) }) == [(4, :high)]
  expect flagged(Plan { ..plain, age_factors: Map.of_pairs([(4, 0.5)]) }) == [(4, :low)]
}

test "an ordinary decline, an outage or a poor cohort isn't blamed on an age" {
  expect flagged(plain).is_empty()
  expect flagged(Plan { ..plain, week_factors: Map.of_pairs([(12, 0.2)]) }).is_empty()
  expect flagged(Plan { ..plain, cohort_factors: Map.of_pairs([(1, 0.3)]) }).is_empty()
}

test "a drop is found across cohorts that are on different curves" {
  cliff = Map.of_pairs(List.filled_by(14, at => (at + 4, 0.6)))
  cells = fit.finished_cells(planted.counted(Plan { ..plain, age_factors: cliff }))
    .map(cell => Cell { ..cell, curve: if cell.row < 6 { 0 } else { 13 } })
  found = effects(cells, diagonals.fit_log(cells).strict)
  expect found.map(effect => (effect.age, effect.flag)) == [(4, :low)]
  expect 0.55 < found[0].ratio < 0.7
}

// Ways for retention to fall when nothing happens at any age.
type Decline = flat | gentle | steep | steady | leveling

fn Decline.percent(self, age: Int) -> F64 {
  match self {
    :flat => 40.0
    :gentle => 50.0 * F64(age).pow(-0.3)
    :steep => 50.0 * F64(age).pow(-0.5)
    :steady => 50.0 * F64(0.85).powi(age - 1)
    :leveling => 30.0 + 20.0 * F64(0.5).powi(age - 1)
  }
}

// The percentages at W1 to W14, each times its factor.
fn Decline.percents(self, factors: Map<Int, F64>) -> List<F64> {
  List.filled_by(14, at => @percent(at + 1) * (factors.get(at + 1) else 1.0))
}

// What's found with no chance in the log. Each age comes with its percentage of the curve.
fn found_on(percents: [F64]) -> List<(Int, Direction, Text)> {
  cells = fit.finished_cells(planted.on_curve(1_000_000, percents).counted())
  effects(cells, diagonals.fit_log(cells).strict)
    .map(effect => (effect.age, effect.flag, (100.0 * effect.ratio).to_fixed(0)))
}

// Only the ages that were lifted may be named, against the higher of the two around them.
fn expect_only_bumps(decline: Decline, first: Int, lifts: [F64]) {
  percents =
    decline.percents(Map.of_pairs(List.filled_by(lifts.size, at => (first + at, lifts[at]))))
  around = max(percents[first - 2], percents[first + lifts.size - 1])
  expect found_on(percents) == List.filled_by(lifts.size, at => first + at).filter_map(age => {
    // If the other age is no higher than those around, this is a one-age bump.
    ratio = percents[age - 1] / min(around, max(percents[age - 2], percents[age]))
    if ratio >= 1.15 { (age, Direction.high, (100.0 * ratio).to_fixed(0)) } else { none }
  })
}

test "a rise of one or two ages is named where it's 15% up, and its end is never a drop" {
  set_time_limit(120s)
  (decline, first) = (each(Decline.all), each(3..=11))
  lifts = [each(1.04, 1.12, 1.2, 1.35, 1.92), each(1.0, 1.12, 1.2, 1.35, 1.92)]

  // These go 50, 35, 32, 30, 22 and 50, 40, 39, 39, 31, which is just how a real drop looks.
  if decline is :steep | :leveling and first == 3 and lifts == [1.12, 1.2] { return }
  expect_only_bumps(decline, first, if lifts[1] == 1.0 { lifts[..1] } else { lifts[..] })
}

test "so is one from W2, if it's above W1" {
  expect_only_bumps(each(Decline.all), 2, List.filled(each(1, 2), each(1.45, 1.92)))
}

test "a bump at W3 that began faintly at W2 isn't followed by a drop" {
  percents = each(Decline.all).percents(Map.of_pairs([(2, each(1.12, 1.2, 1.35)), (3, 1.9)]))
  expect found_on(percents).all(found => found.1 is :high)
}

test "a real drop is named on any curve, whether it lasts, passes or goes on falling" {
  set_time_limit(120s)
  (decline, age, factor) = (each(Decline.all), each(3..=11), each(0.4, 0.7))
  var factors = in_a_row(age, each(1, 14), factor)
  if factors.size > 1 and each(true, false) { factors = in_a_row(age + 1, 14, factor * 0.8) }
  factors[age] = factor
  percents = decline.percents(factors)
  forecast = percents[age - 2].powi(2) / percents[age - 3]
  expect found_on(percents) == [(age, :low, (100.0 * percents[age - 1] / forecast).to_fixed(0))]
}

test "a real drop isn't lost because the ages after it fall a little faster than those before" {
  expect found_on([40.0, 40.0, 24.0, 23.0, 22.0, 21.0, 20.0]) == [(3, :low, "60")]
  expect found_on([60.0, 58.0, 56.0, 36.0, 34.0, 32.0, 30.0]) == [(4, :low, "67")]
  expect found_on([80.0, 60.0, 50.0, 45.0, 43.0, 30.0, 28.0, 26.0]) == [(6, :low, "73")]
}

test "the return from a dip at W2, or from one of two ages, isn't a rise over two" {
  (first, length) = [(2, 1), (3, 2), (6, 2)][each(0..3)]
  percents = each(Decline.gentle, :steep, :leveling).percents(in_a_row(first, length, 0.5))
  expect found_on(percents).all(found => found.1 is :low)
}

test "a real drop right after a rise is measured from the curve that was running before it" {
  (decline, first, length) = (each(Decline.flat, :steady), each(3..=9), each(1, 2))

  // A bump at W3 may have begun at W2, and W1 alone is no curve.
  if first + length == 4 { return }
  var factors = in_a_row(first + length, 14, 0.6)
  lift = each(1.25, 1.9)
  for age in first..first + length { factors[age] = lift }
  expect found_on(decline.percents(factors)).filter(found => found.1 is :low)
    == [(first + length, :low, "60")]
}

test "an earlier drop isn't part of that curve, so it doesn't hide a later one" {
  percents = [40.0, 40.0, 30.0, 45.0, 45.0, 15.0, 15.0, 15.0, 15.0, 15.0]
  expect found_on(percents)
    == [(3, :low, "75"), (4, :high, "150"), (5, :high, "150"), (6, :low, "50")]
}

test "with chance in the log, a reminder's end is a drop in at most one log in twenty" {
  set_time_limit(120s)
  (early, late) = [(1.2, 1.2), (1.2, 1.3), (1.5, 1.4)][each(0..3)]
  users = each(300, 1000)
  var drops = 0
  for seed in 0..40 {
    plan = Plan { weeks: 14, users, age_factors: Map.of_pairs([(4, early), (5, late)]) }
    if flagged(plan, seed).has((6, :low)) { drops += 1 }
  }

  expect drops <= 2
}

test "and a real drop of 30% is named in nine logs of ten" {
  set_time_limit(120s)
  age = each(3, 4, 6)
  plan = Plan { ..plain, age_factors: in_a_row(age, 14, 0.7) }
  expect List.filled_by(20, seed => flagged(plan, seed)).count(found => found == [(age, :low)])
    >= 18
}

test "and the return from a dip is a bump in at most one log in twenty" {
  set_time_limit(120s)
  var age_factors = Map.of_pairs(List.filled_by(14, at => (at + 1, F64(at + 1).pow(-0.2))))
  age_factors[3] *= 0.6
  plan = Plan { weeks: 14, users: each(300, 1000), age_factors }
  expect List.filled_by(40, seed => flagged(plan, seed)).count(found => found.has((4, :high))) <= 2
}
