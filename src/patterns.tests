import ./drawn { Headcount, Quarters }
import ./evidence { Direction }
import ./planted { Bend, Exact, bent, in_a_row, staged }
import ./sample { Plan }
import ./triangle { Cohort, Share }

fn flags(found: Patterns) -> List<(Text, Int, Direction)> {
  var all = List<(Text, Int, Direction)>()
  for effect in found.cohorts {
    if effect.flag is some(flag) { all.push(("cohort", effect.row, flag)) }
    if effect.too_early is some(early) and early.is_told {
      all.push(("too early", effect.row, if early.to_neighbors < 1.0 { :low } else { :high }))
    }
  }

  for effect in found.weeks {
    if effect.flag is some(flag) { all.push(("week", planted.number(effect.week), flag)) }
  }

  for effect in found.ages { all.push(("age", effect.age, effect.flag)) }
  all
}

test "the sample's poor cohort, outage and trial are told apart" {
  found = find(planted.counted(sample.story(22, 900), seed: each(1..=5)), 30)
  expect flags(found) == [("cohort", 6, :low), ("week", 15, :low), ("age", 6, :low)]
  expect found.trend?.direction == :high
  expect found.cohorts.all(effect => effect.row != 11)
}

test "silent weeks aren't blamed on cohorts, even if they're most of the weeks" {
  first = each(1, 9)
  silence = Map.of_pairs(List.filled_by(12, at => (first + at, 0.0)))
  found = find(planted.counted(Plan { weeks: 22, users: 600, week_factors: silence }), 30)
  expect not flags(found).is_empty()
  expect flags(found)
    .all(((shape, week, flag)) => shape == "week" and flag is :low and silence.has(week))
  expect found.trend?.direction is none
}

test "an outage that only the first cohort saw isn't a trend" {
  plan = Plan { weeks: 7, users: 5000, week_factors: Map.of_pairs([(1, each(0.0, 0.3))]) }
  found = find(planted.counted(plan), 30)
  expect flags(found).is_empty()
  expect found.trend?.direction is none
}

test "however short the log, one planted pattern is never taken for another" {
  set_time_limit(120s)
  week_count = each(3..=8)
  at = each(0..week_count - 1)
  planted_factor = Map.of_pairs([(at, each(0.0, 0.5))])
  plain = Plan { weeks: week_count, users: 2000 }
  outage = find(planted.counted(Plan { ..plain, week_factors: planted_factor }), 30)
  expect flags(outage).all(flag => flag == ("week", at, :low))
  poor = find(planted.counted(Plan { ..plain, cohort_factors: planted_factor }), 30)
  shape = if at == week_count - 3 { "too early" } else { "cohort" }
  expect flags(poor).all(flag => flag == (shape, at, :low))
}

test "chance alone raises a flag in at most one log in twenty" {
  set_time_limit(120s)
  plan = Plan { weeks: each(6, 16), users: each(40, 200) }
  var alarms = 0
  for seed in 0..60 {
    if not flags(find(planted.counted(plan, seed), 30)).is_empty() { alarms += 1 }
  }

  expect alarms <= 3
}

fn headline(found: Patterns) -> Trend { found.trend else panic("there's a headline") }

fn Trend.figure(self) -> F64 { @ratio else panic("the older half had active users") }

// The same comparison as the headline's, on the counts as they are.
fn plain_ratio(counts: Triangle, split: Int) -> F64? {
  older = Triangle { ..counts, cohorts: counts.cohorts.filter(cohort => cohort.week < split) }
  var observed = 0.0, expected = 0.0
  for cohort in counts.cohorts[older.cohorts.size..] {
    for at, active in cohort.finished {
      observed += F64(active)
      expected += F64(cohort.size) * try older.average(at + 1).fraction()
    }
  }

  evidence.ratio(observed, expected)
}

test "with about one user back in a cell, the figure is ten times off in at most 1 log in 100" {
  set_time_limit(120s)
  (weeks, users, rate) = [(8, 100, 0.025), (10, 40, 0.05)][each(0..2)]
  plan = Plan { weeks, users, cohort_factors: in_a_row(0, weeks, rate) }
  var wild = 0
  for seed in 0..500 {
    counts = planted.counted(plan, seed)
    trend = find(counts, 30).trend else continue
    plain = plain_ratio(counts, trend.split) else continue
    if not (trend.ratio is some(ratio) and plain / 10.0 <= ratio <= plain * 10.0) { wild += 1 }
  }

  expect wild <= 5
}

fn is_same_curve(one: [Share], other: [Share]) -> Bool {
  one.size == other.size and List.filled_by(one.size, at => at).all(at => {
    ((one[at].fraction() else -1.0) - (other[at].fraction() else -1.0)).abs() < 0.002
  })
}

// Apart from the names of those weeks, all that's said has to be what would be said without them.
fn expect_only_weeks_differ(calm: Exact, week_factors: Map<Int, F64>) {
  found = find(Exact { ..calm, week_factors }.counted(), 30)
  (before, after) = (headline(find(calm.counted(), 30)), headline(found))
  expect (after.split, after.direction) == (before.split, before.direction)
  expect (after.figure() - before.figure()).abs() < 0.002
  expect is_same_curve(after.older, before.older) and is_same_curve(after.newer, before.newer)
  for (shape, week, flag) in flags(found) {
    factor = week_factors.get(week) else 1.0
    expect shape == "week" and if flag is :low { factor <= 0.85 } else { factor >= 1.15 }
  }
}

fn drifting(cohorts: Int, gain: F64) -> Exact {
  shares = List.filled_by(cohorts, row => 0.5 * (1.0 + gain * F64(row)))
  Exact { users: 100_000, shares, decay: 0.3 }
}

test "no slump or rise of up to a third of the weeks moves the headline or its curves" {
  weeks = each(4, 5, 6, 7, 9, 12, 15)
  length = each(1..=weeks / 3)
  slump = in_a_row(each(1..=weeks - length + 1), length, each(0.3, 0.7, 0.88, 0.98, 1.06, 1.3))
  expect_only_weeks_differ(drifting(weeks, gain: each(0.0, 0.02)), slump)
}

test "nor does a slump over 17 weeks of 52" {
  slump = in_a_row(each(1, 20, 36), 17, each(0.6, 0.97))
  expect_only_weeks_differ(drifting(52, gain: 0.005), slump)
}

type WeekNumber = Int where 1 <= it <= 15
type Turnout = Int where 30 <= it <= 140

test "nor do any five of fifteen weeks, each by its own amount" (
  odd_weeks: [(WeekNumber, Turnout); 5],
  is_gaining: Bool,
) {
  week_factors = Map.of(odd_weeks, ((week, percent)) => (Int(week), F64(percent) / 100.0))
  expect_only_weeks_differ(drifting(15, gain: if is_gaining { 0.02 } else { 0.0 }), week_factors)
}

test "whatever the pause in sign-ups, silent weeks make no difference between cohorts" {
  set_time_limit(120s)
  (weeks, pilots, pause) = (each(15, 20), each(1..=3), each(0, 3, 7))
  length = each(1, 2)
  silence = in_a_row(each(1..=weeks - length + 1), length, 0.0)
  log = Exact { ..drifting(weeks, gain: 0.0), week_factors: silence }
  found = find(planted.paused(log.counted(), pilots, launch: pilots + pause), 30)
  expect (headline(found).figure() - 1.0).abs() < 0.002
  expect flags(found).all(((shape, week, _)) => shape == "week" and silence.has(week))
}

test "with chance in the log, a late slump gives a verdict in at most one log in ten" {
  set_time_limit(120s)
  slump = in_a_row(10, 5, each(0.7, 0.9, 0.95, 1.1))
  var verdicts = 0, total = 0.0
  for seed in 0..30 {
    found = find(planted.counted(Plan { weeks: 16, users: 500, week_factors: slump }, seed), 30)
    if headline(found).direction is not none { verdicts += 1 }
    total += headline(found).figure()
    expect flags(found).all(((shape, week, _)) => shape != "week" or slump.has(week))
  }

  expect verdicts <= 3
  expect (total / 30.0 - 1.0).abs() < 0.03
}

test "a poor cohort that has only seen a slump isn't named, and stays out of the headline" {
  shares = planted.stretches([(9, 0.6), (1, 0.3), (2, 0.6)])
  found = find(Exact { users: 1000, shares, week_factors: in_a_row(9, 4, 0.7) }.counted(), 30)
  expect flags(found)
    == [("week", 9, :low), ("week", 10, :low), ("week", 11, :low), ("week", 12, :low)]
  expect (headline(found).figure() - 1.0).abs() < 0.002
}

test "an outage that hit newer users hardest isn't blamed on them" {
  var counts = drifting(10, gain: 0.0).counted()
  for row, edit cohort in counts.cohorts {
    edit active = cohort.finished.last() else panic("every cohort has a finished week")
    active = active * (14 - row) / 20
  }

  found = find(counts, 30)
  expect flags(found) == [("week", 10, :low)]
  expect (headline(found).figure() - 1.0).abs() < 0.002
}

test "however a bad or busy last week hit the cohorts, a change that had lasted still has" {
  set_time_limit(120s)
  (before, changed) = (each(4, 5, 8), each(3..=7))
  later = (changed, each(200, 400), each(0.24, 0.56))
  (older, newer) =
    [(0.5, 0.75), (0.5, 0.6), (0.5, 0.35), (0.3, 0.8), (1.3, 1.6), (1.6, 1.3)][each(0..6)]
  var counts = staged([(before, 400, 0.4), later]).counted()
  for row, edit cohort in counts.cohorts {
    edit active = cohort.finished.last() else panic("every cohort has a finished week")
    active = (F64(active) * if row < before { older } else { newer }).round()
      .to_int_clamped(0, cohort.size)
  }

  // Only the newest cohort, which has seen no other week, may be left out.
  found = find(counts, 30)
  expect flagged(found, "week").has(before + changed)
  expect found.basis.uncounted.all(week => planted.number(week) == before + changed - 1)

  // The week may move the figure a little, so a verdict that was only just clear can go.
  earlier =
    headline(find(staged([(before, 400, 0.4), (changed - 1, later.1, later.2)]).counted(), 30))
  expect (headline(found).figure() < 1.0) == (later.2 < 0.4)
  if (earlier.figure() - 1.0).abs() >= 0.15 {
    expect headline(found).direction == earlier.direction
  }
}

// The named cohorts, with each one's activity as a percentage of those around it.
fn named(found: Patterns) -> List<(Int, Text)> {
  found.cohorts.filter(effect => effect.flag is not none).map(effect => {
    (effect.row, (100.0 * (effect.to_neighbors else panic("it was compared"))).to_fixed(0))
  })
}

fn with_factors(plain: Exact, factors: Map<Int, F64>) -> Exact {
  shares = List.filled_by(plain.shares.size, row => plain.shares[row] * (factors.get(row) else 1.0))
  Exact { ..plain, shares }
}

test "any run of up to six that ordinary cohorts surround and outnumber is named and left out" {
  (length, before, after) = (each(1..=6), each(1, 2, 4, 6, 11), each(1, 2, 3, 6, 11))
  total = before + length + after
  if before + after <= length or before + after < 4 { return }
  factor = each(0.0, 0.6, 0.8, 1.2, 1.9)
  log = with_factors(drifting(total, gain: 0.0), in_a_row(before, length, factor))
  found = find(log.counted(), 30)
  expect named(found) == List.filled_by(length, at => (before + at, (100.0 * factor).to_fixed(0)))
  expect flags(found).size == length
  expect (headline(found).figure() - 1.0).abs() < 0.002
}

test "one small cohort that comes back is enough to end a run, weak or strong" {
  (usual, odd) = [(0.8, 0.4), (0.4, 0.8), (0.5, 1.0)][each(0..3)]
  shares = planted.stretches([(6, usual), (5, odd), (1, usual)])
  found = find(Exact { users: 30, shares }.counted(), 30)
  expect flags(found).map(((_, row, _)) => row) == [6, 7, 8, 9, 10]
  expect (headline(found).figure() - 1.0).abs() < 0.002
}

type Weakness = Int where 0 <= it <= 80

test "so is a run whose cohorts are each weak by their own amount" (percents: [Weakness; 6]) {
  factors = Map.of_pairs(List.filled_by(6, at => (at + 5, F64(percents[at]) / 100.0)))
  found = find(with_factors(drifting(14, gain: 0.0), factors).counted(), 30)
  expect named(found) == List.filled_by(6, at => (at + 5, "{percents[at]}"))
  expect (headline(found).figure() - 1.0).abs() < 0.002
}

test "the ordinary cohorts between two runs aren't a run" {
  (length, gap) = (each(2..=6), each(1..=6))
  shares = planted.stretches([(6, 0.6), (length, 0.3), (gap, 0.6), (length, 0.3), (6, 0.6)])
  found = find(Exact { users: 1000, shares }.counted(), 30)
  expect named(found).map(((row, _)) => shares[row]) == List.filled(2 * length, 0.3)
}

test "a steady drift names nobody, with or without a run in it" {
  (length, after) = (each(0, 3, 6), each(2, 3, 8))
  run = in_a_row(16 - length - after, length, 0.5)
  found = find(with_factors(drifting(16, gain: each(-0.03, 0.02, 0.06)), run).counted(), 30)
  expect flags(found).map(((_, row, _)) => row) == run.keys()
}

test "with chance in the log, a run is named and is no verdict in nine logs of ten" {
  set_time_limit(120s)
  run = in_a_row(each(5, 8), 5, each(0.6, 1.4))
  var misread = 0
  for seed in 0..20 {
    found = find(planted.counted(Plan { weeks: 16, users: 600, cohort_factors: run }, seed), 30)
    is_named = flags(found).map(((_, row, _)) => row) == run.keys()
    if not is_named or headline(found).direction is not none { misread += 1 }
  }

  expect misread <= 2
}

// Compares the halves of these rows as the README says, given their true levels.
fn model_ratio(log: Exact, rows: [Int]) -> F64 {
  means = [rows[..rows.size / 2], rows[rows.size / 2..]].map(half => {
    var total = 0.0, weight = 0.0
    for row in half {
      for age in 1..=log.shares.size - row {
        total += log.shares[row] * F64(age).pow(-log.decay)
        weight += F64(age).pow(-log.decay)
      }
    }

    total / weight
  })

  means[1] / means[0]
}

test "a lasting change in the newest cohorts counts in full, even in a slump" {
  total = each(4, 5, 6, 8, 9, 12, 16)
  (changed, factor) = (each(2..=total - 2), each(0.3, 0.7, 1.4))
  log = with_factors(drifting(total, gain: 0.0), in_a_row(total - changed, changed, factor))
  slump = in_a_row(total - total / 3 + 1, total / 3, each(1.0, 0.9, 0.6))
  found = headline(find(Exact { ..log, week_factors: slump }.counted(), 30))
  expect (found.figure() - model_ratio(log, List.filled_by(total, row => row))).abs() < 0.002
  expect found.direction == if factor < 1.0 { :low } else { :high }
  expect found.newer[0].users == (total - total / 2) * log.users
}

// Makes the cohorts' sizes uneven, and takes away one week's sign-ups.
fn ragged(take counts: Triangle) -> Triangle {
  for row, edit cohort in counts.cohorts {
    times = [1, 10, 3, 1, 30][row % 5]
    cohort.size *= times
    for edit active in cohort.finished { active *= times }
  }

  _ = counts.cohorts.remove(4)
  counts
}

test "no slump, early or late, moves the figure of a lasting change, even in a ragged log" {
  set_time_limit(120s)
  log = with_factors(drifting(12, gain: 0.0), in_a_row(each(2..=10), 12, each(0.4, 1.4)))
  length = each(1, 4)
  hit = Exact { ..log, week_factors: in_a_row(each(1..=13 - length), length, each(0.5, 0.9, 1.2)) }
  for (calm, slumped) in [
    (log.counted(), hit.counted()),
    (ragged(log.counted()), ragged(hit.counted())),
  ] {
    (before, after) = (headline(find(calm, 30)), headline(find(slumped, 30)))
    expect (after.split, after.direction) == (before.split, before.direction)
    expect (after.figure() - before.figure()).abs() < 0.002
  }
}

test "with only recent visits, a lasting change counts in full, wherever it begins" {
  set_time_limit(120s)
  (total, recent) = (each(16, 26, 52), each(4, 8))
  log = with_factors(drifting(total, gain: 0.0), in_a_row(total * each(1..=3) / 4, total, 0.6))
  found =
    headline(find(Exact { ..log, week_factors: in_a_row(1, total - recent, 0.0) }.counted(), 30))
  expect (found.figure() - model_ratio(log, List.filled_by(total, row => row))).abs() < 0.01
  expect found.direction == :low
}

test "a change counts in full even if it has lasted for most of a long log" {
  log = with_factors(drifting(40, gain: 0.0), in_a_row(each(2..=6), 40, each(0.5, 1.8)))
  found = headline(find(log.counted(), 30))
  expect (found.figure() - model_ratio(log, List.filled_by(40, row => row))).abs() < 0.002
  expect found.direction == if log.shares[39] < log.shares[0] { :low } else { :high }
}

test "a change from or to nobody coming back is a verdict, wherever it begins" {
  total = each(8, 14)
  (first, is_rise) = (each(2..=total - 4), each(true, false))
  dead = if is_rise { in_a_row(0, first, 0.0) } else { in_a_row(first, total, 0.0) }
  var counts = with_factors(drifting(total, gain: 0.0), dead).counted()

  found = headline(find(counts, 30))
  expect found.direction == if is_rise { :high } else { :low }
  expect if is_rise and first >= total / 2 { found.ratio is none } else { found.figure() < 100.0 }

  // One user who comes back at an age that only the dead cohorts have reached changes nothing.
  if not is_rise { return }
  counts.cohorts[0].finished[total - each(1, first)] += 1
  other = headline(find(counts, 30))
  expect (other.split, other.ratio, other.direction) == (found.split, found.ratio, found.direction)
}

test "one odd first cohort is named, and isn't a change in all the rest" {
  factor = each(0.4, 1.6)
  log = with_factors(drifting(each(5, 9, 16), gain: 0.0), in_a_row(0, 1, factor))
  found = find(log.counted(), 30)
  expect named(found) == [(0, (100.0 * factor).to_fixed(0))]
  expect (headline(found).figure() - 1.0).abs() < 0.002
}

test "a passing cohort stays out of a change that covers most of the log" {
  odd = each(3..=11)
  shares = planted.stretches([(3, 0.4), (11, 0.8)])
  log = with_factors(Exact { users: 100_000, shares, decay: 0.3 }, in_a_row(odd, 1, 0.1))

  // Right after the three weak ones, it's a fourth, since the rise hasn't come yet.
  counted = List.filled_by(14, row => row).filter(row => row != odd or odd == 3)
  expect (headline(find(log.counted(), 30)).figure() - model_ratio(log, counted)).abs() < 0.002
}

test "a lasting change with no ordinary cohort before it is compared with all the others" {
  shares = planted.stretches([(1, 0.4), (4, 0.8), (1, 0.4), (2, 0.8), (2, 0.4)])
  log = Exact { users: 1000, shares, decay: 0.3 }
  found = headline(find(log.counted(), 30))
  expect (found.figure() - model_ratio(log, List.filled_by(10, row => row))).abs() < 0.002
}

table Level | share: F64 {
  poor      | 0.2
  weak      | 0.35
  usual     | 0.5
  strong    | 0.7
}

test "of the newest four cohorts, those count that are ordinary or part of a lasting change" (
  newest: [Level; 4],
) {
  shares = List.filled(10, 0.5) + newest.map(level => level.share)
  log = Exact { users: 100_000, shares, decay: 0.3 }

  // If the newest cohort is odd by itself, the others are read as if it weren't there.
  sides = shares.map(share => (share > 0.5, share < 0.5))
  known = if shares[13] == 0.5 or sides[13] == sides[12] { 14 } else { 13 }
  counted = List.filled_by(known, row => row).filter(row => {
    since = sides[min(row, known - 2)..known]
    shares[row] == 0.5 or since.all(side => side == sides[row])
  })

  expect (headline(find(log.counted(), 30)).figure() - model_ratio(log, counted)).abs() < 0.002
}

fn with_newest(factor: F64, size: Int, week_factor: F64 = 1.0) -> Triangle {
  log = Exact {
    ..drifting(10, gain: 0.0),
    sizes: Map.of_pairs([(9, size)]),
    week_factors: in_a_row(10, 1, week_factor),
  }

  with_factors(log, in_a_row(9, 1, factor)).counted()
}

// The cohorts that are said to be too early to judge, and how many users the newer half has.
fn early_and_counted(counts: Triangle) -> (List<Int>, Int) {
  found = find(counts, 30)
  (flagged(found, "too early"), headline(found).newer[0].users)
}

test "too early to judge takes 15%, three standard errors and the minimum size" {
  expect early_and_counted(with_newest(each(0.84, 1.16), 100_000)) == ([9], 500_000)
  expect early_and_counted(with_newest(each(0.86, 1.14), 100_000)) == ([], 500_000)
  expect early_and_counted(with_newest(0.6, 60)) == ([9], 500_000)
  expect early_and_counted(with_newest(0.6, 50)) == ([], 400_050)
  expect flagged(find(with_newest(0.0, 30), 30), "too early") == [9]
  expect flags(find(with_newest(0.0, 29), 30)).is_empty()
}

test "a bad week never makes a cohort too early to judge, and a busy one doesn't by itself" {
  (factor, turnout) = (each(0.5, 1.0, 1.4), each(0.0, 0.3, 0.8, 0.9, 1.3))
  found = find(with_newest(factor, 600_000, turnout), 30)
  expect flagged(found, "too early").is_empty() == (factor == 1.0 or turnout <= 0.85)
  expect (headline(found).figure() - 1.0).abs() < 0.002
}

test "nor does one that's too faint to name, in more than one log in twenty" {
  set_time_limit(120s)
  plan = Plan {
    weeks: 10,
    users: each(40, 100),
    size_factors: in_a_row(7, 1, 15.0),
    week_factors: in_a_row(8, 1, each(0.6, 0.8, 1.0)),
  }

  found = List.filled_by(60, seed => find(planted.counted(plan, seed), 30))
  expect found.count(one => not flagged(one, "too early").is_empty()) <= 3
}

fn without_row(take counts: Triangle, row: Int) -> Triangle {
  _ = counts.cohorts.remove(row)
  counts
}

test "whatever came before it, one week of an odd cohort of any size changes no headline" {
  set_time_limit(120s)
  total = each(5, 8, 14)
  (factor, opposite) = [(0.0, 1.3), (0.6, 1.3), (1.4, 0.7)][each(0..3)]
  calm = Exact { ..drifting(total, gain: each(0.0, 0.01)), users: 2000 }
  earlier = [
    calm,
    with_factors(calm, in_a_row(1, 1, 0.5)),
    with_factors(calm, in_a_row(total - 3, 2, opposite)),
    Exact { ..calm, week_factors: in_a_row(each(3, total), 1, each(0.6, 0.9, 1.2)) },
  ][each(0..4)]
  sizes = Map.of_pairs([(total - 1, each(500, 100_000))])
  counts = with_factors(Exact { ..earlier, sizes }, in_a_row(total - 1, 1, factor)).counted()
  expect find(counts, 30).trend == find(without_row(counts, total - 1), 30).trend
}

test "nor does it water down a change in how fast the cohorts before it leave" {
  sizes = Map.of_pairs([(13, 1_000_000)])
  log = Exact { ..drifting(14, gain: 0.0), bends: bent(7, 7, :faster), sizes }
  counts = with_factors(log, in_a_row(13, 1, 1.6)).counted()
  expect headline(find(counts, 30)) == headline(find(without_row(counts, 13), 30))
}

test "nor does an odd cohort whose other week had nobody active at all" {
  log = Exact {
    users: 1000,
    shares: planted.stretches([(8, 0.4), (1, each(0.2, 0.6)), (1, 0.4)]),
    sizes: Map.of_pairs([(8, 6000)]),
    week_factors: in_a_row(each(9, 10), 1, 0.0),
  }

  expect (headline(find(log.counted(), 30)).figure() - 1.0).abs() < 0.002
}

test "with chance in the log, a large, odd newest cohort is a verdict in at most one log in ten" {
  set_time_limit(120s)
  plan = Plan {
    weeks: 12,
    users: 300,
    size_factors: in_a_row(9, 1, 6.0),
    cohort_factors: in_a_row(9, 1, each(0.5, 1.5)),
  }

  found = List.filled_by(40, seed => headline(find(planted.counted(plan, seed), 30)))
  expect found.count(trend => trend.direction is not none) <= 4
}

test "with chance in the log, a recent change is the verdict in nine logs of ten" {
  set_time_limit(120s)
  factor = each(0.6, 1.4)
  plan = Plan { weeks: 18, users: 600, cohort_factors: in_a_row(12, 6, factor) }
  direction: Direction = if factor < 1.0 { :low } else { :high }
  found = List.filled_by(20, seed => headline(find(planted.counted(plan, seed), 30)))
  expect found.count(trend => trend.direction == direction) >= 18
}

test "so is an early change, which most of the cohorts share" {
  set_time_limit(120s)
  factor = each(0.6, 1.4)
  plan = Plan { weeks: 14, users: 600, cohort_factors: in_a_row(each(2, 4), 14, factor) }
  direction: Direction = if factor < 1.0 { :low } else { :high }
  found = List.filled_by(20, seed => headline(find(planted.counted(plan, seed), 30)))
  expect found.count(trend => trend.direction == direction) >= 18
}

// The newer half's activity, over what the average older cohort had at the same ages.
fn same_age_ratio(log: Exact) -> F64 {
  middle = log.shares.size / 2
  var newer = 0.0, older = 0.0
  for row in middle..log.shares.size {
    for age in 1..=log.shares.size - row {
      newer += log.share(row, age)
      for other in 0..middle { older += log.share(other, age) / F64(middle) }
    }
  }

  newer / older
}

fn flagged(found: Patterns, shape: Str) -> List<Int> {
  flags(found).filter(flag => flag.0 == shape).map(flag => flag.1)
}

test "a lasting change in how fast users leave counts in full, and is blamed on no week" {
  set_time_limit(120s)
  total = each(10, 16)

  // With only two cohorts before it, a cliff is just one odd cell away from two bad weeks.
  first = each(3..=total - 4)
  log = Exact { ..drifting(total, gain: 0.0), bends: bent(first, total, each(Bend.all)) }
  slump = in_a_row(each(4, total - 2), each(0, 3), 0.6)
  found = find(Exact { ..log, week_factors: slump }.counted(), 30)

  // The end of a late slump may have too few cells to compare, and go unnamed.
  bad_weeks = flagged(found, "week")
  expect bad_weeks.all(week => slump.has(week)) and bad_weeks.size >= slump.size - 1
  expect planted.number(headline(found).split) == total / 2

  // If the older half has both kinds of cohort, the oldest weigh more there than in the model.
  margin = if first >= total / 2 { 0.002 } else { 0.05 }
  expect (headline(found).figure() - same_age_ratio(log)).abs() < margin
}

test "a passing one is named by its own ages, and leaves the weeks and the headline alone" {
  set_time_limit(120s)
  (first, length) = [(0, 1), (5, 1), (2, 3), (6, 4)][each(0..4)]
  bend = each(Bend.faster, :slower, :steady_loss, :cliff)

  // A cliff in the first cohort is likewise one odd cell away from two busy weeks.
  if first == 0 and bend is :cliff { return }
  log = Exact { ..drifting(16, gain: 0.0), bends: bent(first, length, bend) }
  found = find(log.counted(), 30)
  expect flagged(found, "week").is_empty()
  expect (headline(found).figure() - 1.0).abs() < 0.002

  // The oldest age is left out, since no other cohort has reached it.
  expect named(found) == log.bends.keys().map(row => {
    ages = List.filled_by(min(16 - row, 15), at => at + 1)
    ratio = ages.sum(age => log.share(row, age)) / ages.sum(age => log.share(15, age))
    (row, (100.0 * ratio).to_fixed(0))
  })
}

test "with chance in the log, users who leave faster or slower are the verdict in nine of ten" {
  set_time_limit(120s)
  (bend, direction) = [(Bend.faster, Direction.low), (Bend.slower, Direction.high)][each(0..2)]
  plain = Plan { weeks: 16, users: 600 }
  age_factors = Map.of_pairs(List.filled_by(16, at => (at + 1, bend.factor(at + 1))))
  var misread = 0
  for seed in 0..20 {
    var counts = planted.counted(plain, seed)
    counts.cohorts.truncate(7)
    counts.cohorts.extend(planted.counted(Plan { ..plain, age_factors }, seed).cohorts[7..])
    found = find(counts, 30)
    if headline(found).direction != direction or not flags(found).is_empty() { misread += 1 }
  }

  expect misread <= 2
}

test "one odd cell isn't a cohort that leaves faster" {
  var counts = drifting(12, gain: 0.0).counted()
  row = each(0, 4, 8, 10)
  counts.cohorts[row].finished[each(0, 1, 11 - row)] /= 5
  expect flagged(find(counts, 30), "cohort").is_empty()
}

test "a verdict takes a gap of 3%, however many users there are" {
  (factor, direction) = [(0.96, -1), (0.98, 0), (1.02, 0), (1.04, 1)][each(0..4)]
  log = with_factors(Exact { ..drifting(12, gain: 0.0), users: 1_000_000 }, in_a_row(6, 6, factor))
  found = headline(find(log.counted(), 30))
  expect (found.figure() - factor).abs() < 0.002
  expect (found.direction?.sign() else 0.0) == F64(direction)
}

test "nothing is judged until four finished weeks have had a returning user" {
  // Of these five weeks, the first is silent, and the second may be.
  silent = each(1, 2)
  log = Exact {
    users: 1000,
    shares: [0.5, 0.5, 0.1, 0.5, 0.5],
    week_factors: in_a_row(1, silent, 0.0),
  }

  found = find(log.counted(), 30)
  expect found.cohorts.is_empty() == (silent == 2)
  if silent == 2 { expect found.ages.is_empty() and found.trend is none }
}

test "a nearly silent week is left out of the curves, unless it still has many users" {
  users = each(400, 4000)
  log = Exact { users, shares: List.filled(10, 0.5), week_factors: in_a_row(10, 1, 0.1) }

  // Only the oldest cohort has a tenth week, and it's that one.
  expect headline(find(log.counted(), 30)).older.size == if users == 400 { 9 } else { 10 }
}

// Each of a cohort's cells has its own share, even the unfinished one.
data Row { size: Headcount, shares: [Quarters; 9] }

fn triangle_of(rows: [Row; 9]) -> Triangle {
  cohorts = rows.map(row => drawn.counts(row.size.users(large: 1_000_000), row.shares, out_of: 4))
  drawn.table(cohorts, finished_weeks: 8)
}

fn is_sane(ratio: F64?) -> Bool { 0.0 <= (ratio else 0.0) < F64.infinity() }

test "any counts give finite effects, and none for a small cohort" (rows: [Row; 9]) {
  counts = triangle_of(rows)
  found = find(counts, 30)
  expect found.cohorts.all(effect => counts.cohorts[effect.row].size >= 30)
  expect found.cohorts.all(effect => is_sane(effect.to_typical) and is_sane(effect.to_neighbors))
  expect found.weeks.all(effect => is_sane(effect.ratio) and effect.week < counts.current)
  expect found.ages.all(effect => is_sane(effect.ratio))
  expect is_sane(found.trend?.ratio)
}

test "the unfinished week changes no finding" (rows: [Row; 9], newcomers: u16) {
  counts = triangle_of(rows)
  var other = copy counts
  for edit cohort in other.cohorts { cohort.so_far = cohort.size - (cohort.so_far else 0) }
  other.cohorts.push(Cohort {
    week: counts.current,
    size: Int(newcomers) + 1,
    finished: [],
    so_far: none,
  })

  expect find(other, 30) == find(counts, 30)
}
