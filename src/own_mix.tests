// The line that says that a cohort is ordinary for its mix.
import ./breakdown
import ./breakdown_lines {
  added_for, after_eight, compared, lines_for, no_difference, small_country, steady_country,
}
import ./planted { Exact, in_a_row, staged }
import ./report { Settings }

test "a campaign's cohort is ordinary for its mix, and one that's weak in each segment isn't" {
  organic = staged([(6, 120, 0.6), (1, 120, 0.3), (3, 120, 0.6)])
  ads = staged([(2, 30, 0.2), (1, 480, 0.2), (3, 30, 0.2), (1, 30, 0.1), (3, 30, 0.2)])
  expect added_for([("organic", organic), ("ads", ads)]) == """
    channel  Users   W1   W2   W3   W4   W5   W6   W7   W8   W9  W10
    organic  1,200  57%  57%  56%  56%  60%  60%  60%  60%  60%  60%
    ads        750  20%  20%  20%  20%  20%  20%  20%  20%  20%  20%

    Like for like: No clear difference between newer and older users. Cohorts since 2025-02-10 are as active as older ones at the same age.
    The cohort of 2025-01-20 is ordinary for its mix: 80% ads, against 20% in the others.
    organic: No clear difference between newer and older users. Cohorts since 2025-02-03 are as active as older ones at the same age.
    organic: Weak cohort of 2025-02-17: 50% below the cohorts around it, at the same ages.
    ads: No clear difference between newer and older users. Cohorts since 2025-02-10 are 13% less active than older ones at the same age, which is too close to call.

    """
}

// Ten cohorts, of which the third has its own users and share.
fn third_apart(usual: (Int, F64), third: (Int, F64)) -> Exact {
  staged([(2, usual.0, usual.1), (1, third.0, third.1), (7, usual.0, usual.1)])
}

fn explained(segments: [(Str, Exact)]) -> List<Text> {
  start = "The cohort of 2025-01-20 is ordinary for its mix: "
  lines_for(segments, "The cohort").map(line => "{line.trim_prefix(start)}")
}

test "like for like, it has to be under a third as far off" {
  // The cohort is 55% or 57% below the others, and like for like 17% or 20%.
  for (share, lines) in [(0.14, 1), (0.13, 0)] {
    ads = third_apart((50, 0.2), (800, share))
    expect explained([("organic", staged([(10, 200, 0.6)])), ("ads", ads)]).size == lines
  }
}

test "a strong cohort may be ordinary for its mix too" {
  invited = third_apart((20, 0.8), (200, 0.8))
  expect explained([("ads", staged([(10, 200, 0.3)])), ("invited", invited)])
    == ["50% invited, against 9% in the others."]
}

test "a segment that the cohorts around it lack isn't compared, and may leave nothing to compare" {
  tv = ("tv", third_apart((0, 0.0), (300, 0.1)))
  expect explained([("organic", staged([(10, 100, 0.6)])), tv])
    == ["75% tv, against 0% in the others."]
  expect explained([("organic", third_apart((100, 0.6), (100, 0.3))), tv]).is_empty()
  expect explained([("organic", third_apart((100, 0.6), (0, 0.0))), tv]).is_empty()
}

test "a segment with a user or two in the cohorts around it is still compared fairly" {
  // One in four of those users came back, though the median cohort had none who did.
  shares = [0.0, 1.0, 0.25, 0.0, 0.0, 1.0, 0.0, 0.0, 0.0, 0.0]
  ads = Exact { users: 1, shares, sizes: Map.of_pairs([(2, 400)]) }
  expect explained([("organic", staged([(10, 100, 0.6)])), ("ads", ads)])
    == ["80% ads, against 1% in the others."]
}

test "two poor campaigns don't excuse each other" {
  ads = staged([(2, 40, 0.5), (1, 400, 0.2), (2, 40, 0.5), (1, 400, 0.2), (4, 40, 0.5)])
  expect explained([("organic", staged([(10, 100, 0.6)])), ("ads", ads)]).is_empty()
}

test "a campaign in a pooled country is ordinary for its mix" {
  pooled = [("nz", small_country), ("pt", staged([(4, 0, 0.0), (1, 150, 0.2), (5, 0, 0.0)]))]
  expect compared(after_eight(steady_country, pooled)) == [
    no_difference,
    "Not compared: 1 pooled segment.",
    "The cohort of 2025-02-03 is ordinary for its mix: 47% pt, against 0% in the others.",
  ]
}

const large_country = staged([(10, 100, 0.6)])

test "a pooled segment is measured against its own users in the cohorts around" {
  // The cohort is 38% or 39% below the others, and like for like 11% or 14%.
  for (share, lines) in [(0.1, 1), (0.08, 0)] {
    pooled = [("nz", staged([(10, 5, 0.6)])), ("pt", third_apart((20, 0.2), (700, share)))]
    expect explained(after_eight(large_country, pooled)).size == lines
  }

  // It was weak in the only pooled segment that's in it, which is usually the better one.
  swapped = [("nz", third_apart((10, 0.9), (800, 0.2))), ("pt", third_apart((90, 0.1), (0, 0.0)))]
  expect explained(after_eight(large_country, swapped)).is_empty()
}

test "a pooled segment is compared fairly if it's thin, has its own curve or had an outage" {
  shares = [0.0, 1.0, 0.25, 0.0, 0.0, 1.0, 0.0, 0.0, 0.0, 0.0]
  thin = Exact { users: 1, shares, sizes: Map.of_pairs([(2, 800)]) }
  steep = Exact { ..third_apart((20, 0.6), (800, 0.6)), decay: 1.0 }
  cut_off = Exact { ..third_apart((20, 0.2), (800, 0.2)), week_factors: in_a_row(7, 1, 0.0) }
  pooled = [("nz", small_country), ("pt", [thin, steep, cut_off][each(0..3)])]
  [line] = explained(after_eight(large_country, pooled)) else panic("it's explained")
  expect line.starts_with("50% pt, against ")
}

test "two poor campaigns in a pooled segment don't excuse each other" {
  pt = staged([(2, 20, 0.5), (1, 400, 0.1), (2, 20, 0.5), (1, 400, 0.1), (4, 20, 0.5)])
  segments = after_eight(large_country, [("nz", small_country), ("pt", pt)])
  expect added_for(segments).count("(other): Weak cohort") == 2 and explained(segments).is_empty()
}

test "it's only ordinary for its mix if the minimum size of its users were compared" {
  // Nobody else came from tv, so of this cohort just the other segments' users are compared.
  users = each(29, 30)
  tv = ("tv", third_apart((0, 0.0), (600, 0.1)))
  all_of_them = ("nz", third_apart((40, 0.5), (users, 0.5)))
  some_of_them = ("nz", third_apart((40, 0.5), (users - 10, 0.5)))
  the_rest = ("pt", third_apart((40, 0.5), (10, 0.5)))
  absent = third_apart((100, 0.5), (0, 0.0))
  segments: List<(Str, Exact)> = match each(0..4) {
    0 => [all_of_them, tv]
    1 => [some_of_them, the_rest, tv]
    2 => after_eight(absent, [all_of_them, tv])
    else => after_eight(absent, [some_of_them, the_rest, tv])
  }

  expect explained(segments).size == if users == 30 { 1 } else { 0 }
}

test "that goes by --min-size" {
  tv = ("tv", third_apart((0, 0.0), (600, 0.1)))
  log = planted.split_log_of([("organic", third_apart((100, 0.5), (20, 0.5))), tv])
  min_size = each(20, 21)
  whole = report.build(log, Settings { as_of: log.cutoff, min_size })
  expect breakdown.build(log, whole, "channel").explained.size == if min_size == 20 { 1 } else { 0 }
}
