// Cohorts that start as usual, and then leave faster or slower than the rest.
import ./evidence { Direction }
import ./patterns { find }
import ./patterns_found { figure, flagged, flags, headline, named }
import ./planted { Bend, Exact, bent, drifting, in_a_row }
import ./sample { Plan }

// The newer half's activity, over what the average older cohort had at the same ages.
fn same_age_ratio(log: Exact) -> F64 {
  middle = log.shares.size / 2
  var newer = 0.0, older = 0.0
  for row in middle..log.shares.size {
    for age in 1..=log.shares.size - row {
      newer += log.share(row, age)
      for other in 0..middle { older += log.share(other, age) / F64(middle) }
    }
  }

  newer / older
}

test "a lasting change in how fast users leave counts in full, and is blamed on no week" {
  set_time_limit(120s)
  total = each(10, 16)

  // With only two cohorts before it, a cliff is just one odd cell away from two bad weeks.
  first = each(3..=total - 4)
  log = Exact { ..drifting(total, gain: 0.0), bends: bent(first, total, each(Bend.all)) }
  slump = in_a_row(each(4, total - 2), each(0, 3), 0.6)
  found = find(Exact { ..log, week_factors: slump }.counted(), 30)

  // The end of a late slump may have too few cells to compare, and go unnamed.
  bad_weeks = flagged(found, "week")
  expect bad_weeks.all(week => slump.has(week)) and bad_weeks.size >= slump.size - 1
  expect planted.number(headline(found).split) == total / 2

  // If the older half has both kinds of cohort, the oldest weigh more there than in the model.
  margin = if first >= total / 2 { 0.002 } else { 0.05 }
  expect (figure(headline(found)) - same_age_ratio(log)).abs() < margin
}

test "a passing one is named by its own ages, and leaves the weeks and the headline alone" {
  set_time_limit(120s)
  (first, length) = [(0, 1), (5, 1), (2, 3), (6, 4)][each(0..4)]
  bend = each(Bend.faster, :slower, :steady_loss, :cliff)

  // A cliff in the first cohort is likewise one odd cell away from two busy weeks.
  if first == 0 and bend is :cliff { return }
  log = Exact { ..drifting(16, gain: 0.0), bends: bent(first, length, bend) }
  found = find(log.counted(), 30)
  expect flagged(found, "week").is_empty()
  expect (figure(headline(found)) - 1.0).abs() < 0.002

  // The oldest age is left out, since no other cohort has reached it.
  expect named(found) == log.bends.keys().map(row => {
    ages = List.filled_by(min(16 - row, 15), at => at + 1)
    ratio = ages.sum(age => log.share(row, age)) / ages.sum(age => log.share(15, age))
    (row, (100.0 * ratio).to_fixed(0))
  })
}

test "with chance in the log, users who leave faster or slower are the verdict in nine of ten" {
  set_time_limit(120s)
  (bend, direction) = [(Bend.faster, Direction.low), (Bend.slower, Direction.high)][each(0..2)]
  plain = Plan { weeks: 16, users: 600 }
  age_factors = Map.of_pairs(List.filled_by(16, at => (at + 1, bend.factor(at + 1))))
  var misread = 0
  for seed in 0..20 {
    var counts = planted.counted(plain, seed)
    counts.cohorts.truncate(7)
    counts.cohorts.extend(planted.counted(Plan { ..plain, age_factors }, seed).cohorts[7..])
    found = find(counts, 30)
    if headline(found).direction != direction or not flags(found).is_empty() { misread += 1 }
  }

  expect misread <= 2
}

test "one odd cell isn't a cohort that leaves faster" {
  var counts = drifting(12, gain: 0.0).counted()
  row = each(0, 4, 8, 10)
  counts.cohorts[row].finished[each(0, 1, 11 - row)] /= 5
  expect flagged(find(counts, 30), "cohort").is_empty()
}
