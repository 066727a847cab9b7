// Weak or strong cohorts that ordinary ones have followed are named, and stay out of the headline.
import ./patterns { find }
import ./patterns_found { figure, flags, headline, named }
import ./planted { Exact, drifting, in_a_row, with_factors }
import ./sample { Plan }

test "any run of up to six that ordinary cohorts surround and outnumber is named and left out" {
  (length, before, after) = (each(1..=6), each(1, 2, 4, 6, 11), each(1, 2, 3, 6, 11))
  total = before + length + after
  if before + after <= length or before + after < 4 { return }
  factor = each(0.0, 0.6, 0.8, 1.2, 1.9)
  log = with_factors(drifting(total, gain: 0.0), in_a_row(before, length, factor))
  found = find(log.counted(), 30)
  expect named(found) == List.filled_by(length, at => (before + at, (100.0 * factor).to_fixed(0)))
  expect flags(found).size == length
  expect (figure(headline(found)) - 1.0).abs() < 0.002
}

type Weakness = Int where 0 <= it <= 80

test "so is a run whose cohorts are each weak by their own amount" (percents: [Weakness; 6]) {
  factors = Map.of_pairs(List.filled_by(6, at => (at + 5, F64(percents[at]) / 100.0)))
  found = find(with_factors(drifting(14, gain: 0.0), factors).counted(), 30)
  expect named(found) == List.filled_by(6, at => (at + 5, "{percents[at]}"))
  expect (figure(headline(found)) - 1.0).abs() < 0.002
}

test "one small cohort that comes back is enough to end a run, weak or strong" {
  (usual, odd) = [(0.8, 0.4), (0.4, 0.8), (0.5, 1.0)][each(0..3)]
  shares = planted.stretches([(6, usual), (5, odd), (1, usual)])
  found = find(Exact { users: 30, shares }.counted(), 30)
  expect flags(found).map(((_, row, _)) => row) == [6, 7, 8, 9, 10]
  expect (figure(headline(found)) - 1.0).abs() < 0.002
}

test "the ordinary cohorts between two runs aren't a run" {
  (length, gap) = (each(2..=6), each(1..=6))
  shares = planted.stretches([(6, 0.6), (length, 0.3), (gap, 0.6), (length, 0.3), (6, 0.6)])
  found = find(Exact { users: 1000, shares }.counted(), 30)
  expect named(found).map(((row, _)) => shares[row]) == List.filled(2 * length, 0.3)
}

test "a steady drift names nobody, with or without a run in it" {
  (length, after) = (each(0, 3, 6), each(2, 3, 8))
  run = in_a_row(16 - length - after, length, 0.5)
  found = find(with_factors(drifting(16, gain: each(-0.03, 0.02, 0.06)), run).counted(), 30)
  expect flags(found).map(((_, row, _)) => row) == run.keys()
}

test "one odd first cohort is named, and isn't a change in all the rest" {
  factor = each(0.4, 1.6)
  log = with_factors(drifting(each(5, 9, 16), gain: 0.0), in_a_row(0, 1, factor))
  found = find(log.counted(), 30)
  expect named(found) == [(0, (100.0 * factor).to_fixed(0))]
  expect (figure(headline(found)) - 1.0).abs() < 0.002
}

test "with chance in the log, a run is named and is no verdict in nine logs of ten" {
  set_time_limit(120s)
  run = in_a_row(each(5, 8), 5, each(0.6, 1.4))
  var misread = 0
  for seed in 0..20 {
    found = find(planted.counted(Plan { weeks: 16, users: 600, cohort_factors: run }, seed), 30)
    is_named = flags(found).map(((_, row, _)) => row) == run.keys()
    if not is_named or headline(found).direction is not none { misread += 1 }
  }

  expect misread <= 2
}
