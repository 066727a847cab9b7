// Unusual calendar weeks aren't taken for a difference between cohorts.
import ./patterns { find }
import ./patterns_found { figure, flags, headline }
import ./planted { Exact, drifting, in_a_row }
import ./sample { Plan }
import ./triangle { Share }

fn is_same_curve(one: [Share], other: [Share]) -> Bool {
  one.size == other.size and List.filled_by(one.size, at => at).all(at => {
    ((one[at].fraction() else -1.0) - (other[at].fraction() else -1.0)).abs() < 0.002
  })
}

// Apart from the names of those weeks, all that's said has to be what would be said without them.
fn expect_only_weeks_differ(calm: Exact, week_factors: Map<Int, F64>) {
  found = find(Exact { ..calm, week_factors }.counted(), 30)
  (before, after) = (headline(find(calm.counted(), 30)), headline(found))
  expect (after.split, after.direction) == (before.split, before.direction)
  expect (figure(after) - figure(before)).abs() < 0.002
  expect is_same_curve(after.older, before.older) and is_same_curve(after.newer, before.newer)
  for (shape, week, flag) in flags(found) {
    factor = week_factors.get(week) else 1.0
    expect shape == "week" and if flag is :low { factor <= 0.85 } else { factor >= 1.15 }
  }
}

test "no slump or rise of up to a third of the weeks moves the headline or its curves" {
  weeks = each(4, 5, 6, 7, 9, 12, 15)
  length = each(1..=weeks / 3)
  slump = in_a_row(each(1..=weeks - length + 1), length, each(0.3, 0.7, 0.88, 0.98, 1.06, 1.3))
  expect_only_weeks_differ(drifting(weeks, gain: each(0.0, 0.02)), slump)
}

test "nor does a slump over 17 weeks of 52" {
  slump = in_a_row(each(1, 20, 36), 17, each(0.6, 0.97))
  expect_only_weeks_differ(drifting(52, gain: 0.005), slump)
}

type WeekNumber = Int where 1 <= it <= 15
type Turnout = Int where 30 <= it <= 140

test "nor do any five of fifteen weeks, each by its own amount" (
  odd_weeks: [(WeekNumber, Turnout); 5],
  is_gaining: Bool,
) {
  week_factors = Map.of(odd_weeks, ((week, percent)) => (Int(week), F64(percent) / 100.0))
  expect_only_weeks_differ(drifting(15, gain: if is_gaining { 0.02 } else { 0.0 }), week_factors)
}

test "with chance in the log, a late slump gives a verdict in at most one log in ten" {
  set_time_limit(120s)
  slump = in_a_row(10, 5, each(0.7, 0.9, 0.95, 1.1))
  var verdicts = 0, total = 0.0
  for seed in 0..30 {
    found = find(planted.counted(Plan { weeks: 16, users: 500, week_factors: slump }, seed), 30)
    if headline(found).direction is not none { verdicts += 1 }
    total += figure(headline(found))
    expect flags(found).all(((shape, week, _)) => shape != "week" or slump.has(week))
  }

  expect verdicts <= 3
  expect (total / 30.0 - 1.0).abs() < 0.03
}

test "a poor cohort that has only seen a slump isn't named, and stays out of the headline" {
  shares = planted.stretches([(9, 0.6), (1, 0.3), (2, 0.6)])
  found = find(Exact { users: 1000, shares, week_factors: in_a_row(9, 4, 0.7) }.counted(), 30)
  expect flags(found)
    == [("week", 9, :low), ("week", 10, :low), ("week", 11, :low), ("week", 12, :low)]
  expect (figure(headline(found)) - 1.0).abs() < 0.002
}

test "an outage that hit newer users hardest isn't blamed on them" {
  var counts = drifting(10, gain: 0.0).counted()
  for row, edit cohort in counts.cohorts {
    edit active = cohort.finished.last() else panic("every cohort has a finished week")
    active = active * (14 - row) / 20
  }

  found = find(counts, 30)
  expect flags(found) == [("week", 10, :low)]
  expect (figure(headline(found)) - 1.0).abs() < 0.002
}

test "an outage that only the first cohort saw isn't a trend" {
  plan = Plan { weeks: 7, users: 5000, week_factors: Map.of_pairs([(1, each(0.0, 0.3))]) }
  found = find(planted.counted(plan), 30)
  expect flags(found).is_empty()
  expect found.trend?.direction is none
}

test "silent weeks aren't blamed on cohorts, even if they're most of the weeks" {
  first = each(1, 9)
  silence = Map.of_pairs(List.filled_by(12, at => (first + at, 0.0)))
  found = find(planted.counted(Plan { weeks: 22, users: 600, week_factors: silence }), 30)
  expect not flags(found).is_empty()
  expect flags(found)
    .all(((shape, week, flag)) => shape == "week" and flag is :low and silence.has(week))
  expect found.trend?.direction is none
}

test "whatever the pause in sign-ups, silent weeks make no difference between cohorts" {
  set_time_limit(120s)
  (weeks, pilots, pause) = (each(15, 20), each(1..=3), each(0, 3, 7))
  length = each(1, 2)
  silence = in_a_row(each(1..=weeks - length + 1), length, 0.0)
  log = Exact { ..drifting(weeks, gain: 0.0), week_factors: silence }
  found = find(planted.paused(log.counted(), pilots, launch: pilots + pause), 30)
  expect (figure(headline(found)) - 1.0).abs() < 0.002
  expect flags(found).all(((shape, week, _)) => shape == "week" and silence.has(week))
}

test "a nearly silent week is left out of the curves, unless it still has many users" {
  users = each(400, 4000)
  log = Exact { users, shares: List.filled(10, 0.5), week_factors: in_a_row(10, 1, 0.1) }

  // Only the oldest cohort has a tenth week, and it's that one.
  expect headline(find(log.counted(), 30)).older.size == if users == 400 { 9 } else { 10 }
}
