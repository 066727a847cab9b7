// A lasting change in the cohorts reaches the headline.
import ./evidence { Direction }
import ./patterns { find }
import ./patterns_found { figure, flagged, headline }
import ./planted { Exact, drifting, in_a_row, staged, with_factors }
import ./sample { Plan }
import ./triangle { Triangle }

// Compares the halves of these rows as the README says, given their true levels.
fn model_ratio(log: Exact, rows: [Int]) -> F64 {
  means = [rows[..rows.size / 2], rows[rows.size / 2..]].map(half => {
    var total = 0.0, weight = 0.0
    for row in half {
      for age in 1..=log.shares.size - row {
        total += log.shares[row] * F64(age).pow(-log.decay)
        weight += F64(age).pow(-log.decay)
      }
    }

    total / weight
  })

  means[1] / means[0]
}

test "a lasting change in the newest cohorts counts in full, even in a slump" {
  total = each(4, 5, 6, 8, 9, 12, 16)
  (changed, factor) = (each(2..=total - 2), each(0.3, 0.7, 1.4))
  log = with_factors(drifting(total, gain: 0.0), in_a_row(total - changed, changed, factor))
  slump = in_a_row(total - total / 3 + 1, total / 3, each(1.0, 0.9, 0.6))
  found = headline(find(Exact { ..log, week_factors: slump }.counted(), 30))
  expect (figure(found) - model_ratio(log, List.filled_by(total, row => row))).abs() < 0.002
  expect found.direction == if factor < 1.0 { :low } else { :high }
  expect found.newer[0].users == (total - total / 2) * log.users
}

test "a change counts in full even if it has lasted for most of a long log" {
  log = with_factors(drifting(40, gain: 0.0), in_a_row(each(2..=6), 40, each(0.5, 1.8)))
  found = headline(find(log.counted(), 30))
  expect (figure(found) - model_ratio(log, List.filled_by(40, row => row))).abs() < 0.002
  expect found.direction == if log.shares[39] < log.shares[0] { :low } else { :high }
}

test "with only recent visits, a lasting change counts in full, wherever it begins" {
  set_time_limit(120s)
  (total, recent) = (each(16, 26, 52), each(4, 8))
  log = with_factors(drifting(total, gain: 0.0), in_a_row(total * each(1..=3) / 4, total, 0.6))
  found =
    headline(find(Exact { ..log, week_factors: in_a_row(1, total - recent, 0.0) }.counted(), 30))
  expect (figure(found) - model_ratio(log, List.filled_by(total, row => row))).abs() < 0.01
  expect found.direction == :low
}

test "a passing cohort stays out of a change that covers most of the log" {
  odd = each(3..=11)
  shares = planted.stretches([(3, 0.4), (11, 0.8)])
  log = with_factors(Exact { users: 100_000, shares, decay: 0.3 }, in_a_row(odd, 1, 0.1))

  // Right after the three weak ones, it's a fourth, since the rise hasn't come yet.
  counted = List.filled_by(14, row => row).filter(row => row != odd or odd == 3)
  expect (figure(headline(find(log.counted(), 30))) - model_ratio(log, counted)).abs() < 0.002
}

test "a lasting change with no ordinary cohort before it is compared with all the others" {
  shares = planted.stretches([(1, 0.4), (4, 0.8), (1, 0.4), (2, 0.8), (2, 0.4)])
  log = Exact { users: 1000, shares, decay: 0.3 }
  found = headline(find(log.counted(), 30))
  expect (figure(found) - model_ratio(log, List.filled_by(10, row => row))).abs() < 0.002
}

table Level | share: F64 {
  poor      | 0.2
  weak      | 0.35
  usual     | 0.5
  strong    | 0.7
}

test "of the newest four cohorts, those count that are ordinary or part of a lasting change" (
  newest: [Level; 4],
) {
  shares = List.filled(10, 0.5) + newest.map(level => level.share)
  log = Exact { users: 100_000, shares, decay: 0.3 }

  // If the newest cohort is odd by itself, the others are read as if it weren't there.
  sides = shares.map(share => (share > 0.5, share < 0.5))
  known = if shares[13] == 0.5 or sides[13] == sides[12] { 14 } else { 13 }
  counted = List.filled_by(known, row => row).filter(row => {
    since = sides[min(row, known - 2)..known]
    shares[row] == 0.5 or since.all(side => side == sides[row])
  })

  expect (figure(headline(find(log.counted(), 30))) - model_ratio(log, counted)).abs() < 0.002
}

test "a change from or to nobody coming back is a verdict, wherever it begins" {
  total = each(8, 14)
  (first, is_rise) = (each(2..=total - 4), each(true, false))
  dead = if is_rise { in_a_row(0, first, 0.0) } else { in_a_row(first, total, 0.0) }
  var counts = with_factors(drifting(total, gain: 0.0), dead).counted()

  found = headline(find(counts, 30))
  expect found.direction == if is_rise { :high } else { :low }
  expect if is_rise and first >= total / 2 { found.ratio is none } else { figure(found) < 100.0 }

  // One user who comes back at an age that only the dead cohorts have reached changes nothing.
  if not is_rise { return }
  counts.cohorts[0].finished[total - each(1, first)] += 1
  other = headline(find(counts, 30))
  expect (other.split, other.ratio, other.direction) == (found.split, found.ratio, found.direction)
}

test "a verdict takes a gap of 3%, however many users there are" {
  (factor, direction) = [(0.96, -1), (0.98, 0), (1.02, 0), (1.04, 1)][each(0..4)]
  log = with_factors(Exact { ..drifting(12, gain: 0.0), users: 1_000_000 }, in_a_row(6, 6, factor))
  found = headline(find(log.counted(), 30))
  expect (figure(found) - factor).abs() < 0.002
  expect (found.direction?.sign() else 0.0) == F64(direction)
}

// Makes the cohorts' sizes uneven, and takes away one week's sign-ups.
fn ragged(take counts: Triangle) -> Triangle {
  for row, edit cohort in counts.cohorts {
    times = [1, 10, 3, 1, 30][row % 5]
    cohort.size *= times
    for edit active in cohort.finished { active *= times }
  }

  _ = counts.cohorts.remove(4)
  counts
}

test "no slump, early or late, moves the figure of a lasting change, even in a ragged log" {
  set_time_limit(120s)
  log = with_factors(drifting(12, gain: 0.0), in_a_row(each(2..=10), 12, each(0.4, 1.4)))
  length = each(1, 4)
  hit = Exact { ..log, week_factors: in_a_row(each(1..=13 - length), length, each(0.5, 0.9, 1.2)) }
  for (calm, slumped) in [
    (log.counted(), hit.counted()),
    (ragged(log.counted()), ragged(hit.counted())),
  ] {
    (before, after) = (headline(find(calm, 30)), headline(find(slumped, 30)))
    expect (after.split, after.direction) == (before.split, before.direction)
    expect (figure(after) - figure(before)).abs() < 0.002
  }
}

test "however a bad or busy last week hit the cohorts, a change that had lasted still has" {
  set_time_limit(120s)
  (before, changed) = (each(4, 5, 8), each(3..=7))
  later = (changed, each(200, 400), each(0.24, 0.56))
  (older, newer) =
    [(0.5, 0.75), (0.5, 0.6), (0.5, 0.35), (0.3, 0.8), (1.3, 1.6), (1.6, 1.3)][each(0..6)]
  var counts = staged([(before, 400, 0.4), later]).counted()
  for row, edit cohort in counts.cohorts {
    edit active = cohort.finished.last() else panic("every cohort has a finished week")
    active = (F64(active) * if row < before { older } else { newer }).round()
      .to_int_clamped(0, cohort.size)
  }

  // Only the newest cohort, which has seen no other week, may be left out.
  found = find(counts, 30)
  expect flagged(found, "week").has(before + changed)
  expect found.basis.uncounted.all(week => planted.number(week) == before + changed - 1)

  // The week may move the figure a little, so a verdict that was only just clear can go.
  earlier =
    headline(find(staged([(before, 400, 0.4), (changed - 1, later.1, later.2)]).counted(), 30))
  expect (figure(headline(found)) < 1.0) == (later.2 < 0.4)
  if (figure(earlier) - 1.0).abs() >= 0.15 { expect headline(found).direction == earlier.direction }
}

test "with chance in the log, a recent change is the verdict in nine logs of ten" {
  set_time_limit(120s)
  factor = each(0.6, 1.4)
  plan = Plan { weeks: 18, users: 600, cohort_factors: in_a_row(12, 6, factor) }
  direction: Direction = if factor < 1.0 { :low } else { :high }
  found = List.filled_by(20, seed => headline(find(planted.counted(plan, seed), 30)))
  expect found.count(trend => trend.direction == direction) >= 18
}

test "so is an early change, which most of the cohorts share" {
  set_time_limit(120s)
  factor = each(0.6, 1.4)
  plan = Plan { weeks: 14, users: 600, cohort_factors: in_a_row(each(2, 4), 14, factor) }
  direction: Direction = if factor < 1.0 { :low } else { :high }
  found = List.filled_by(20, seed => headline(find(planted.counted(plan, seed), 30)))
  expect found.count(trend => trend.direction == direction) >= 18
}
