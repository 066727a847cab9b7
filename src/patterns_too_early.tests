// One week of an odd cohort doesn't decide the headline.
import ./patterns { find }
import ./patterns_found { figure, flagged, flags, headline }
import ./planted { Exact, bent, drifting, in_a_row, with_factors }
import ./sample { Plan }
import ./triangle { Triangle }

fn with_newest(factor: F64, size: Int, week_factor: F64 = 1.0) -> Triangle {
  log = Exact {
    ..drifting(10, gain: 0.0),
    sizes: Map.of_pairs([(9, size)]),
    week_factors: in_a_row(10, 1, week_factor),
  }

  with_factors(log, in_a_row(9, 1, factor)).counted()
}

// The cohorts that are said to be too early to judge, and how many users the newer half has.
fn early_and_counted(counts: Triangle) -> (List<Int>, Int) {
  found = find(counts, 30)
  (flagged(found, "too early"), headline(found).newer[0].users)
}

test "too early to judge takes 15%, three standard errors and the minimum size" {
  expect early_and_counted(with_newest(each(0.84, 1.16), 100_000)) == ([9], 500_000)
  expect early_and_counted(with_newest(each(0.86, 1.14), 100_000)) == ([], 500_000)
  expect early_and_counted(with_newest(0.6, 60)) == ([9], 500_000)
  expect early_and_counted(with_newest(0.6, 50)) == ([], 400_050)
  expect flagged(find(with_newest(0.0, 30), 30), "too early") == [9]
  expect flags(find(with_newest(0.0, 29), 30)).is_empty()
}

test "a bad week never makes a cohort too early to judge, and a busy one doesn't by itself" {
  (factor, turnout) = (each(0.5, 1.0, 1.4), each(0.0, 0.3, 0.8, 0.9, 1.3))
  found = find(with_newest(factor, 600_000, turnout), 30)
  expect flagged(found, "too early").is_empty() == (factor == 1.0 or turnout <= 0.85)
  expect (figure(headline(found)) - 1.0).abs() < 0.002
}

test "nor does one that's too faint to name, in more than one log in twenty" {
  set_time_limit(120s)
  plan = Plan {
    weeks: 10,
    users: each(40, 100),
    size_factors: in_a_row(7, 1, 15.0),
    week_factors: in_a_row(8, 1, each(0.6, 0.8, 1.0)),
  }

  found = List.filled_by(60, seed => find(planted.counted(plan, seed), 30))
  expect found.count(one => not flagged(one, "too early").is_empty()) <= 3
}

fn without_row(take counts: Triangle, row: Int) -> Triangle {
  _ = counts.cohorts.remove(row)
  counts
}

test "whatever came before it, one week of an odd cohort of any size changes no headline" {
  set_time_limit(120s)
  total = each(5, 8, 14)
  (factor, opposite) = [(0.0, 1.3), (0.6, 1.3), (1.4, 0.7)][each(0..3)]
  calm = Exact { ..drifting(total, gain: each(0.0, 0.01)), users: 2000 }
  earlier = [
    calm,
    with_factors(calm, in_a_row(1, 1, 0.5)),
    with_factors(calm, in_a_row(total - 3, 2, opposite)),
    Exact { ..calm, week_factors: in_a_row(each(3, total), 1, each(0.6, 0.9, 1.2)) },
  ][each(0..4)]
  sizes = Map.of_pairs([(total - 1, each(500, 100_000))])
  counts = with_factors(Exact { ..earlier, sizes }, in_a_row(total - 1, 1, factor)).counted()
  expect find(counts, 30).trend == find(without_row(counts, total - 1), 30).trend
}

test "nor does it water down a change in how fast the cohorts before it leave" {
  sizes = Map.of_pairs([(13, 1_000_000)])
  log = Exact { ..drifting(14, gain: 0.0), bends: bent(7, 7, :faster), sizes }
  counts = with_factors(log, in_a_row(13, 1, 1.6)).counted()
  expect headline(find(counts, 30)) == headline(find(without_row(counts, 13), 30))
}

test "nor does an odd cohort whose other week had nobody active at all" {
  log = Exact {
    users: 1000,
    shares: planted.stretches([(8, 0.4), (1, each(0.2, 0.6)), (1, 0.4)]),
    sizes: Map.of_pairs([(8, 6000)]),
    week_factors: in_a_row(each(9, 10), 1, 0.0),
  }

  expect (figure(headline(find(log.counted(), 30))) - 1.0).abs() < 0.002
}

test "with chance in the log, a large, odd newest cohort is a verdict in at most one log in ten" {
  set_time_limit(120s)
  plan = Plan {
    weeks: 12,
    users: 300,
    size_factors: in_a_row(9, 1, 6.0),
    cohort_factors: in_a_row(9, 1, each(0.5, 1.5)),
  }

  found = List.filled_by(40, seed => headline(find(planted.counted(plan, seed), 30)))
  expect found.count(trend => trend.direction is not none) <= 4
}
