// The like-for-like verdict, "Mix" and "Not compared", for listed segments with no chance in them.
import ./breakdown_lines { added_for, compared, lines_for, no_difference }
import ./planted { Exact, in_a_row, staged }

test "more ads turn the headline bad, though every channel improved" {
  organic = staged([(5, 150, 0.6), (5, 50, 0.84)])
  ads = staged([(5, 100, 0.2), (5, 300, 0.28)])
  expect added_for([("organic", organic), ("ads", ads)]) == """
    channel  Users   W1   W2   W3   W4   W5   W6   W7   W8   W9  W10
    ads      2,000  26%  26%  25%  24%  23%  20%  20%  20%  20%  20%
    organic  1,000  66%  65%  64%  63%  62%  60%  60%  60%  60%  60%

    Like for like: Newer users stay longer. Cohorts since 2025-02-10 are 40% more active than older ones at the same age.
    Mix: ads went from 40% to 86% of users.
    ads: Newer users stay longer. Cohorts since 2025-02-10 are 40% more active than older ones at the same age.
    organic: Newer users stay longer. Cohorts since 2025-02-10 are 40% more active than older ones at the same age.

    """
}

test "a change of mix alone is no difference, and a segment's small cohorts count" {
  ads = staged([(5, 20, 0.2), (5, 120, 0.2)])
  expect added_for([("organic", staged([(10, 80, 0.6)])), ("ads", ads)]) == """
    channel  Users   W1   W2   W3   W4   W5   W6   W7   W8   W9  W10
    organic    800  60%  60%  60%  60%  60%  60%  60%  60%  60%  60%
    ads        700  20%  20%  20%  20%  20%  20%  20%  20%  20%  20%

    Like for like: No clear difference between newer and older users. Cohorts since 2025-02-10 are as active as older ones at the same age.
    Mix: ads went from 20% to 60% of users.
    organic: No clear difference between newer and older users. Cohorts since 2025-02-10 are as active as older ones at the same age.
    ads: No clear difference between newer and older users. Cohorts since 2025-02-24 are as active as older ones at the same age.

    """
}

test "a verdict takes 3% and two standard errors" {
  (users, share, answer) = [
    (5000, 0.514, "No clear difference"),
    (5000, 0.516, "Newer users stay longer"),
    (5000, 0.486, "No clear difference"),
    (5000, 0.484, "Newer users leave sooner"),
    (100, 0.46, "No clear difference"),
    (100, 0.45, "Newer users leave sooner"),
  ][each(0..6)]
  both = staged([(5, users, 0.5), (5, users, share)])
  expect lines_for([("a", both), ("b", both)], "Like for like: {answer}").size == 1
}

test "a segment whose older half never came back is compared at every age" {
  segments = [("a", staged([(5, 100, 0.0), (5, 100, 0.2)])), ("b", staged([(10, 100, 0.5)]))]
  expect lines_for(segments, "Like") == [
    "Like for like: Newer users stay longer. Cohorts since 2025-02-10 are 40% more active than older ones at the same age.",
  ]
}

test "a segment's passing or too-early cohort is left out, though the headline counts it" {
  ads = match each(0..3) {
    0 => staged([(2, 200, 0.5), (1, 200, 0.2), (7, 200, 0.5)])
    1 => staged([(5, 200, 0.5), (2, 200, 0.2), (3, 200, 0.5)])
    else => staged([(9, 200, 0.5), (1, 200, 0.2)])
  }

  expect lines_for([("organic", staged([(10, 1000, 0.5)])), ("ads", ads)], "Like")
    == [no_difference]
}

test "one segment's outage is evened out" {
  ios = staged([(10, 100, 0.5)])
  android = Exact { ..ios, week_factors: in_a_row(10, 1, 0.4) }
  expect added_for([("ios", ios), ("android", android)], "platform") == """
    platform  Users   W1   W2   W3   W4   W5   W6   W7   W8   W9  W10
    android   1,000  47%  47%  46%  46%  45%  44%  43%  40%  35%  20%
    ios       1,000  50%  50%  50%  50%  50%  50%  50%  50%  50%  50%

    Like for like: No clear difference between newer and older users. Cohorts since 2025-02-10 are as active as older ones at the same age.
    android: No clear difference between newer and older users. Cohorts since 2025-02-10 are as active as older ones at the same age.
    android: Bad week of 2025-03-17: 60% below an ordinary week, across cohorts.
    ios: No clear difference between newer and older users. Cohorts since 2025-02-10 are as active as older ones at the same age.

    """
}

test "weeks in which a segment's tracking was off are left out" {
  ios = staged([(10, 100, 0.5)])
  android = Exact { ..ios, week_factors: in_a_row(each(1, 9), 2, 0.0) }
  expect lines_for([("ios", ios), ("android", android)], "Like") == [no_difference]
}

test "the mix is of the headline's halves, and is told if a share rose by 5 points" {
  organic = ("organic", staged([(10, 150, 0.4)]))
  expect lines_for([organic, ("ads", staged([(5, 50, 0.4), (5, 65, 0.4)]))], "Mix")
    == ["Mix: ads went from 25% to 30% of users."]
  expect lines_for([organic, ("ads", staged([(5, 50, 0.4), (5, 60, 0.4)]))], "Mix").is_empty()

  // The campaign's cohort is weak, so it's in neither half.
  campaign = staged([(6, 50, 0.1), (1, 900, 0.1), (3, 50, 0.1)])
  expect lines_for([organic, ("ads", campaign)], "Mix").is_empty()
}

test "a new segment isn't compared, so it can't hide a loss" {
  organic = staged([(5, 100, 0.4), (5, 40, 0.4)])
  ads = staged([(5, 50, 0.4), (5, 160, 0.2)])
  partner = staged([(5, 0, 0.0), (5, 100, 0.7)])
  expect added_for([("organic", organic), ("ads", ads), ("partner", partner)]) == """
    channel  Users   W1   W2   W3   W4   W5   W6   W7   W8   W9  W10
    ads      1,050  25%  26%  27%  29%  32%  40%  40%  40%  40%  40%
    organic    700  40%  40%  40%  40%  40%  40%  40%  40%  40%  40%
    partner    500  70%  70%  70%  70%  70%

    Like for like: Newer users leave sooner. Cohorts since 2025-02-10 are 40% less active than older ones at the same age.
    Mix: partner went from 0% to 33% of users.
    Not compared: partner.
    ads: Newer users leave sooner. Cohorts since 2025-02-10 are 50% less active than older ones at the same age.
    organic: No clear difference between newer and older users. Cohorts since 2025-02-10 are as active as older ones at the same age.
    partner: No clear difference between newer and older users. Cohorts since 2025-02-24 are as active as older ones at the same age.

    """
}

test "a segment takes the minimum size in each half" {
  organic = ("organic", staged([(10, 100, 0.5)]))
  enough = ("enough", staged([(10, 6, 0.5)]))
  early = ("early", staged([(9, 6, 0.5), (1, 5, 0.4)]))
  late = ("late", staged([(1, 5, 0.4), (4, 6, 0.5), (5, 10, 0.5)]))
  expect lines_for([organic, enough, early, late], "Not") == ["Not compared: late, early."]
}

test "there's no verdict if no segment is in both halves" {
  segments = [
    ("old", staged([(5, 100, 0.5), (5, 0, 0.0)])),
    ("new", staged([(5, 0, 0.0), (5, 100, 0.3)])),
  ]
  expect added_for(segments)
    .contains("\n\nMix: new went from 0% to 100% of users.\nNot compared: new, old.\nnew: ")
}

test "a segment isn't compared if its newer half saw only weeks that are left out" {
  late = staged([(5, 50, 0.6), (3, 0, 0.0), (2, 50, 0.6)])
  ios = ("ios", staged([(10, 1000, 0.6)]))
  android = ("android", Exact { ..late, week_factors: in_a_row(9, 2, 0.0) })
  expect lines_for([ios, android], "Not") == ["Not compared: android."]
  expect lines_for([ios, android], "Like") == [no_difference]

  // One week is enough.
  android_back = ("android", Exact { ..late, week_factors: in_a_row(9, 1, 0.0) })
  expect lines_for([ios, android_back], "Not").is_empty()

  // It was the only one with users in both halves.
  old = ("old", staged([(5, 1000, 0.6), (5, 0, 0.0)]))
  new = ("new", staged([(5, 0, 0.0), (5, 1000, 0.6)]))
  expect compared([old, new, android])
    == ["Mix: new went from 0% to 98% of users.", "Not compared: new, old, android."]
}
