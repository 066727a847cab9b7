// The like-for-like verdict, "Mix" and "Not compared", when there are segments to pool.
import ./activity { Activity, Event }
import ./breakdown_lines {
  after_eight, compared, halved, lines_for, lines_of, no_difference, small_country, steady_country,
}
import ./drawn { Quarters }
import ./planted { Exact, in_a_row, staged }
import ./triangle { Share }
import ./weeks

test "a launch in a pooled country is no decline" {
  launch = after_eight(steady_country, [("nz", small_country), ("pt", halved((0, 0.0), (35, 0.2)))])
  expect compared(launch)
    == [no_difference, "Mix: pt went from 0% to 17% of users.", "Not compared: 1 pooled segment."]

  // The pool's row and its own line don't allow for its mix.
  expect lines_for(launch, "(other)") == [
    "(other)    275  35%  36%  37%  40%  45%  60%  60%  60%  60%  60%",
    "(other): No clear difference between newer and older users. Cohorts since 2025-02-24 are as active as older ones at the same age.",
  ]
}

test "nor is a shift from one pooled country to another" {
  pooled = [("nz", halved((30, 1.0), (6, 1.0))), ("pt", halved((6, 0.0), (30, 0.0)))]
  expect compared(after_eight(steady_country, pooled))
    == [no_difference, "Mix: pt went from 3% to 15% of users."]
}

test "a shift in the pool doesn't hide a loss in it" {
  pooled = [("nz", halved((10, 0.9), (60, 0.5))), ("pt", halved((60, 0.2), (10, 0.1)))]
  expect compared(after_eight(staged([(10, 40, 0.6)]), pooled)) == [
    "Like for like: Newer users leave sooner. Cohorts since 2025-02-10 are 10% less active than older ones at the same age.",
    "Mix: nz went from 3% to 15% of users.",
  ]
}

// A segment whose users keep to one curve, however many of them there are.
data Steady { fours: [Fours; 8], curve: [Quarters; 8] }

fn Steady.exact(self) -> Exact {
  sizes = staged(@fours.map(fours => (1, 4 * fours, 0.0))).sizes
  Exact { ..planted.on_curve(0, @curve.map(level => 25.0 * F64(level))), sizes }
}

test "no change of mix, in the list or the pool, moves the verdict off no difference" (
  steady: [Steady; 4],
) {
  set_time_limit(120s)
  others = ["nz", "pt", "se", "za"]
  segments =
    after_eight(staged([(8, 12, 0.5)]), List.filled_by(4, at => (others[at], steady[at].exact())))
  for lead in lines_for(segments, "Like") { expect lead.contains(" as active as ") }
}

// The same for every segment.
fn with_weeks(segments: [(Str, Exact)], week_factors: Map<Int, F64>) -> List<(Str, Exact)> {
  segments.map(((name, exact)) => (name, Exact { ..exact, week_factors }))
}

test "an outage in the pool is evened out or left out, wherever its mix changes" {
  set_time_limit(120s)
  change = each(3, 5, 7)
  pooled = with_weeks(
    [
      ("nz", staged([(change, 40, 0.75), (10 - change, 8, 0.75)])),
      ("pt", staged([(change, 8, 0.25), (10 - change, 40, 0.25)])),
    ],
    in_a_row(each(2, 6, 9), each(1, 2), each(0.0, 0.5)),
  )
  expect lines_for(after_eight(staged([(10, 40, 0.6)]), pooled), "Like")[0]
    .contains(" as active as ")
}

test "a loss in the pool keeps its size through an outage" {
  pooled = [("nz", halved((10, 0.8), (60, 0.4))), ("pt", halved((60, 0.2), (10, 0.2)))]
  segments = after_eight(staged([(10, 40, 0.6)]), pooled)
  expect lines_for(with_weeks(segments, in_a_row(each(3, 8, 10), 1, 0.5)), "Like") == [
    "Like for like: Newer users leave sooner. Cohorts since 2025-02-10 are 10% less active than older ones at the same age.",
  ]
}

test "a pooled segment takes the minimum size in each half, or is counted after the names" {
  var segments = after_eight(steady_country, [
    ("ie", staged([(10, 6, 0.5)])),
    ("it", staged([(9, 6, 1.0), (1, 5, 1.0)])),
    ("jp", staged([(10, 5, 0.4)])),
  ])
  segments[7] = ("us", halved((0, 0.0), (40, 0.6)))
  expect compared(segments) == [
    no_difference,
    "Mix: us went from 0% to 20% of users.",
    "Not compared: us, 2 pooled segments.",
  ]
}

test "a pooled segment isn't compared if its newer half saw only weeks that are left out" {
  late = staged([(5, 10, 0.6), (3, 0, 0.0), (2, 20, 0.6)])
  pooled = with_weeks([("nz", small_country), ("pt", late)], in_a_row(9, 2, 0.0))
  expect lines_for(after_eight(steady_country, pooled), "Not")
    == ["Not compared: 1 pooled segment."]
}

test "there's no verdict if each user is a segment" {
  plain = planted.log_of(staged([(3, 40, 0.6), (3, 40, 0.3)]).counted())
  var log = Activity(plain.cutoff)
  for user, known in plain.users {
    signup = known.signup else panic("everyone signed up")
    log.record(Event { user, kind: :signup, day: weeks.start_of(signup), label: user })
    for week in known.visits {
      log.record(Event { user, kind: :visit, day: weeks.start_of(week) })
    }
  }

  expect lines_of(log).filter(line => not line.starts_with("u") and not line.starts_with("("))
    == ["Not compared: u0-0, u0-1, u0-10, u0-11, u0-12, u0-13, u0-14, u0-15, 232 pooled segments."]
}

// A cohort's users, in fours so that every share is exact.
type Fours = Int where 0 <= it <= 5

// A segment whose cohorts are alike within each half.
data Halved { older: (Fours, Quarters), newer: (Fours, Quarters) }

fn Halved.exact(self) -> Exact {
  halved((4 * @older.0, F64(@older.1) / 4.0), (4 * @newer.0, F64(@newer.1) / 4.0))
}

fn Halved.size(self) -> Int { @older.0 + @newer.0 }

// Five cohorts of 8 reach the minimum size, and five of 4 don't.
fn Halved.is_compared(self) -> Bool { min(@older.0, @newer.0) >= 2 }

// These model the lines by the words of README.md and NOTES.md, for segments that are in order.
fn modeled_mix(all: [(Text, Halved)]) -> List<Text> {
  (before, after) = (all.sum(((_, one)) => one.older.0), all.sum(((_, one)) => one.newer.0))
  rises = all.map(((_, one)) => one.newer.0 * before - one.older.0 * after)
  at = rises.find_where(rise => rises.all(other => other <= rise)) else panic("one is largest")
  if 20 * rises[at] < before * after { return [] }

  (name, one) = all[at]
  was = Share { active: one.older.0, users: before }
  now = Share { active: one.newer.0, users: after }
  ["Mix: {name} went from {was.percent()} to {now.percent()} of users."]
}

fn modeled_not_compared(all: [(Text, Halved)]) -> List<Text> {
  var missing = List<Text>(), pooled = 0
  for at, (name, one) in all {
    if one.is_compared() { continue }
    if all.size > 8 and (at >= 8 or name == "(other)") { pooled += 1 } else { missing.push(name) }
  }

  if pooled == 1 { missing.push("1 pooled segment") }
  if pooled > 1 { missing.push("{pooled} pooled segments") }
  if missing.is_empty() { [] } else { ["Not compared: {missing.join(", ")}."] }
}

fn modeled_percent(all: [(Text, Halved)]) -> F64 {
  kept = all.map(((_, one)) => one).filter(one => one.is_compared())
  observed = kept.sum(one => one.newer.0 * one.newer.1)
  100.0 * (F64(observed) / F64(kept.sum(one => one.newer.0 * one.older.1)) - 1.0)
}

// How much more active a verdict says that the newer half is.
fn percent_in(lead: Str) -> F64 {
  (head, some(tail)) = lead.cut('%') else return 0.0
  size = head.cut_last(' ').1?.to_float() else panic("a number comes before it")
  if tail.starts_with(" less") { -size } else { size }
}

test "each segment, listed or pooled, is compared with itself or is said not to be" (
  others: [Halved; 12],
) {
  set_time_limit(120s)

  // With these two, there are always halves and a verdict.
  steady = Halved { older: (4, 2), newer: (4, 2) }
  var all: List<(Text, Halved)> = [("y", steady), ("z", steady)]
  for at, one in others {
    if one.size() > 0 {
      all.push((if at == 0 { "(other)" } else { "s{at}" }, one))
    }
  }

  all.sort_by(((name, one)) => (-one.size(), name[..]))
  lines = compared(all.map(((name, one)) => (name[..], one.exact())))
  expect (percent_in(lines[0]) - modeled_percent(all)).abs() < 0.501
  expect lines[1..] == modeled_mix(all) + modeled_not_compared(all)
}
