// Cohorts, weeks and ages are told apart, even in short, thin or odd logs. Each kind of pattern has
// its own tests, in the patterns_ files.
import ./drawn { Headcount, Quarters }
import ./evidence
import ./patterns_found { flags }
import ./planted { Exact, in_a_row }
import ./sample { Plan }
import ./triangle { Cohort, Triangle }

test "the sample's poor cohort, outage and trial are told apart" {
  found = find(planted.counted(sample.story(22, 900), seed: each(1..=5)), 30)
  expect flags(found) == [("cohort", 6, :low), ("week", 15, :low), ("age", 6, :low)]
  expect found.trend?.direction == :high
  expect found.cohorts.all(effect => effect.row != 11)
}

test "however short the log, one planted pattern is never taken for another" {
  set_time_limit(120s)
  week_count = each(3..=8)
  at = each(0..week_count - 1)
  planted_factor = Map.of_pairs([(at, each(0.0, 0.5))])
  plain = Plan { weeks: week_count, users: 2000 }
  outage = find(planted.counted(Plan { ..plain, week_factors: planted_factor }), 30)
  expect flags(outage).all(flag => flag == ("week", at, :low))
  poor = find(planted.counted(Plan { ..plain, cohort_factors: planted_factor }), 30)
  shape = if at == week_count - 3 { "too early" } else { "cohort" }
  expect flags(poor).all(flag => flag == (shape, at, :low))
}

test "chance alone raises a flag in at most one log in twenty" {
  set_time_limit(120s)
  plan = Plan { weeks: each(6, 16), users: each(40, 200) }
  var alarms = 0
  for seed in 0..60 {
    if not flags(find(planted.counted(plan, seed), 30)).is_empty() { alarms += 1 }
  }

  expect alarms <= 3
}

test "nothing is judged until four finished weeks have had a returning user" {
  // Of these five weeks, the first is silent, and the second may be.
  silent = each(1, 2)
  log = Exact {
    users: 1000,
    shares: [0.5, 0.5, 0.1, 0.5, 0.5],
    week_factors: in_a_row(1, silent, 0.0),
  }

  found = find(log.counted(), 30)
  expect found.cohorts.is_empty() == (silent == 2)
  if silent == 2 { expect found.ages.is_empty() and found.trend is none }
}

// The same comparison as the headline's, on the counts as they are.
fn plain_ratio(counts: Triangle, split: Int) -> F64? {
  older = Triangle { ..counts, cohorts: counts.cohorts.filter(cohort => cohort.week < split) }
  var observed = 0.0, expected = 0.0
  for cohort in counts.cohorts[older.cohorts.size..] {
    for at, active in cohort.finished {
      observed += F64(active)
      expected += F64(cohort.size) * try older.average(at + 1).fraction()
    }
  }

  evidence.ratio(observed, expected)
}

test "with about one user back in a cell, the figure is ten times off in at most 1 log in 100" {
  set_time_limit(120s)
  (weeks, users, rate) = [(8, 100, 0.025), (10, 40, 0.05)][each(0..2)]
  plan = Plan { weeks, users, cohort_factors: in_a_row(0, weeks, rate) }
  var wild = 0
  for seed in 0..500 {
    counts = planted.counted(plan, seed)
    trend = find(counts, 30).trend else continue
    plain = plain_ratio(counts, trend.split) else continue
    if not (trend.ratio is some(ratio) and plain / 10.0 <= ratio <= plain * 10.0) { wild += 1 }
  }

  expect wild <= 5
}

// Each of a cohort's cells has its own share, even the unfinished one.
data Row { size: Headcount, shares: [Quarters; 9] }

fn triangle_of(rows: [Row; 9]) -> Triangle {
  cohorts = rows.map(row => drawn.counts(row.size.users(large: 1_000_000), row.shares, out_of: 4))
  drawn.table(cohorts, finished_weeks: 8)
}

fn is_sane(ratio: F64?) -> Bool { 0.0 <= (ratio else 0.0) < F64.infinity() }

test "any counts give finite effects, and none for a small cohort" (rows: [Row; 9]) {
  counts = triangle_of(rows)
  found = find(counts, 30)
  expect found.cohorts.all(effect => counts.cohorts[effect.row].size >= 30)
  expect found.cohorts.all(effect => is_sane(effect.to_typical) and is_sane(effect.to_neighbors))
  expect found.weeks.all(effect => is_sane(effect.ratio) and effect.week < counts.current)
  expect found.ages.all(effect => is_sane(effect.ratio))
  expect is_sane(found.trend?.ratio)
}

test "the unfinished week changes no finding" (rows: [Row; 9], newcomers: u16) {
  counts = triangle_of(rows)
  var other = copy counts
  for edit cohort in other.cohorts { cohort.so_far = cohort.size - (cohort.so_far else 0) }
  other.cohorts.push(Cohort {
    week: counts.current,
    size: Int(newcomers) + 1,
    finished: [],
    so_far: none,
  })

  expect find(other, 30) == find(counts, 30)
}
