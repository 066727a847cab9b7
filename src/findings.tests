import random
import ./activity { Event }
import ./patterns
import ./picture
import ./planted { Exact, bent, in_a_row, on_curve, staged, stretches }
import ./report { Settings }
import ./sample
import ./text_table
import ./triangle { Triangle }

fn reason_at(ratio: F64) -> Text {
  split = weeks.week_of(sample.start)
  verdict(Trend {
    split,
    ratio,
    direction: none,
    older: [],
    newer: [],
    halves: trend.Halves {},
  }).reason
}

test "a gap that rounds to 0% is put as no gap" {
  expect reason_at(each(0.996, 1.0, 1.004))
    == "Cohorts since 2025-01-06 are as active as older ones at the same age."
  expect reason_at(0.994)
    == "Cohorts since 2025-01-06 are 1% less active than older ones at the same age, which is too close to call."
}

// The lines under the table, each of whose parts has to be in the picture too.
fn said_of_table(counts: Triangle) -> List<Text> {
  log = planted.log_of(counts)
  built = report.build(log, Settings { as_of: log.cutoff })
  svg = picture.render(built).replace("&#39;", "'")
  printed = text_table.render(built)
  lines = (printed.cut_text("left out of averages\n\n").1 else panic("there's a legend")).lines()
  for line in lines {
    if svg.contains(">{line}<") { continue }
    for part in line.replace(": ", ". ").split_text(". ") {
      expect svg.contains(">{part.trim_suffix(".")}")
    }
  }

  lines.map(line => "{line}")
}

fn said_of(exact: Exact) -> List<Text> { said_of_table(exact.counted()) }

fn no_difference(since: Str) -> Text {
  "No clear difference between newer and older users. Cohorts since {since} are as active as older ones at the same age."
}

test "a mild dip or rise in the last finished week isn't blamed on newer users" {
  last_week = in_a_row(7, 1, each(0.78, 0.99) / 0.9)
  expect said_of(Exact { users: 200, shares: stretches([(7, 0.9)]), week_factors: last_week })
    == [no_difference("2025-01-27"), nothing_found]
}

test "a day's outage isn't blamed on newer users, however many there are" {
  last_week = in_a_row(9, 1, 0.88)
  expect said_of(Exact { users: 5000, shares: stretches([(9, 0.5)]), week_factors: last_week })
    == [no_difference("2025-02-03"), nothing_found]
}

// The lines that name these cohorts of 2025.
fn naming(label: Str, mondays: [Str], gap: Str) -> List<Text> {
  mondays.map(day => "{label} cohort of 2025-{day}: {gap} the cohorts around it, at the same ages.")
}

test "a run of weak or strong cohorts is named, and the ordinary ones after it aren't" {
  mondays = ["02-10", "02-17", "02-24", "03-03", "03-10"]
  expect said_of(Exact { users: 30, shares: stretches([(5, 0.8), (5, 0.2), (4, 0.8)]) })
    == [no_difference("2025-02-03")] + naming("Weak", mondays, "75% below")
  expect said_of(Exact { users: 30, shares: stretches([(5, 0.3), (5, 0.9), (4, 0.3)]) })
    == [no_difference("2025-02-03")] + naming("Strong", mondays, "200% above")
}

test "a run stands out in a long log too" {
  expect said_of(Exact { users: 1000, shares: stretches([(10, 0.5), (5, 0.3), (11, 0.5)]) })
    == [no_difference("2025-04-21")]
      + naming("Weak", ["03-17", "03-24", "03-31", "04-07", "04-14"], "40% below")
}

test "a recent rise or fall reaches the headline, and is still named" {
  reason = "active than older ones at the same age."
  expect said_of(Exact { users: 50, shares: stretches([(7, 0.4), (3, 0.8)]) })
    == ["Newer users stay longer. Cohorts since 2025-02-10 are 40% more {reason}"]
      + naming("Strong", ["02-24", "03-03"], "100% above")
  expect said_of(Exact { users: 40, shares: stretches([(7, 0.8), (3, 0.2)]) })
    == ["Newer users leave sooner. Cohorts since 2025-02-10 are 30% less {reason}"]
      + naming("Weak", ["02-24", "03-03"], "75% below")
}

test "a rise that most cohorts share reaches the headline, and the oldest are still named" {
  expect said_of(Exact { users: 50, shares: stretches([(4, 0.4), (5, 0.8)]) })
    == [
      "Newer users stay longer. Cohorts since 2025-02-03 are 100% more active than older ones at the same age.",
    ] + naming("Weak", ["01-06", "01-13", "01-20", "01-27"], "50% below")
}

test "a recent cohort that ordinary ones have followed stays out of the headline" {
  expect said_of(Exact { users: 30, shares: stretches([(6, 0.8), (1, 0.2), (2, 0.8)]) })
    == [no_difference("2025-02-03")] + naming("Weak", ["02-17"], "75% below")
}

test "newer cohorts that start as usual and then fall away are said to leave sooner" {
  // From 50% at W1, the older seven are at 28% by W7, and the newer seven at 13%.
  log = Exact {
    users: 2000,
    shares: stretches([(14, 0.5)]),
    decay: 0.3,
    bends: bent(7, 7, :faster),
  }

  expect said_of(log) == [
    "Newer users leave sooner. Cohorts since 2025-02-24 are 25% less active than older ones at the same age.",
    nothing_found,
  ]
}

test "a handful of returning users doesn't make newer cohorts thousands of times better" {
  // Of 100 users each, the older three had 8 visits in W1 to W3, and the newer three had 6.
  visits: List<List<Int>> = [
    [2, 0, 0, 0, 3, 1],
    [0, 3, 1, 1, 1],
    [1, 1, 0, 0],
    [1, 1, 0],
    [1, 0],
    [3],
  ]
  var counts = Exact { users: 100, shares: stretches([(6, 0.0)]) }.counted()
  for row, edit cohort in counts.cohorts { cohort.finished = visits[row] }
  found = patterns.find(counts, 30).trend else panic("there's a headline")
  expect found.direction is none and found.ratio is some(ratio) and 0.5 < ratio < 2.0
}

test "newer users stay longer than older ones who never came back" {
  expect said_of(Exact { users: 200, shares: stretches([(6, 0.0), (6, 0.5)]) })[0]
    == "Newer users stay longer. Cohorts since 2025-02-17 have users who came back, and older ones had none at the same age."
}

test "a few returning users against none are too close to call" {
  expect said_of(Exact { users: 40, shares: stretches([(5, 0.0), (1, 0.025), (4, 0.0)]) })[0]
    == "No clear difference between newer and older users. Cohorts since 2025-02-10 have users who came back, and older ones had none at the same age, which is too close to call."
}

test "a reminder that lifts W4 and W5 is named at both" {
  expect said_of(on_curve(100, [40.0, 40.0, 40.0, 60.0, 60.0, 40.0, 40.0, 40.0, 40.0, 40.0])) == [
    no_difference("2025-02-10"),
    "Bump at W4: 50% above the curve around it, across cohorts.",
    "Bump at W5: 50% above the curve around it, across cohorts.",
  ]
}

test "the end of a reminder that's too small to name isn't a drop" {
  expect said_of(on_curve(200, [80.0, 66.0, 56.0, 58.0, 58.0, 40.0, 38.0, 37.0, 36.0, 35.0]))
    == [no_difference("2025-02-10"), nothing_found]
}

// Cohorts of 100, of which the eighth and newest is from a campaign that brought 600.
fn with_campaign(shares: [(Int, F64)]) -> Exact {
  Exact { users: 100, shares: stretches(shares), sizes: Map.of_pairs([(7, 600)]) }
}

test "one week of a large, odd cohort is too early to judge" {
  (share, side) = [(0.2, "below"), (0.6, "above")][each(0..2)]
  expect said_of(with_campaign([(7, 0.4), (1, share)])) == [
    no_difference("2025-01-27"),
    nothing_found,
    "Too early to judge the cohort of 2025-02-24: its one finished week is 50% {side} the cohorts around it, so it's left out of the headline.",
  ]
}

test "it counts if the cohort before it has changed too" {
  expect said_of(with_campaign([(6, 0.4), (2, 0.2)]))
    == [
      "Newer users leave sooner. Cohorts since 2025-02-03 are 27% less active than older ones at the same age.",
    ] + naming("Weak", ["02-17"], "50% below")
}

test "such a cohort isn't outlined, and its line comes before what was left out" {
  var log = planted.log_of(with_campaign([(2, 0.4), (1, 0.1), (4, 0.4), (1, 0.2)]).counted())
  log.record(Event { user: "stranger", kind: :visit, day: sample.start })
  built = report.build(log, Settings { as_of: log.cutoff })
  for output in [picture.render(built), text_table.render(built)] {
    places = ["Weak cohort of 2025-01-20", "Too early to judge", "Left out: 1 visitor"].map(
      words => output.find_bytes(words) else panic("it says {words}")
    )
    expect places.is_sorted() and not output.contains("Weak cohort of 2025-02-24")
  }
}

test "cohorts that are identical but for one straggler each are no different" {
  // Half of a cohort's 64 users leave each week, and the last one stays until this age.
  last_ages = [
    7, 6, 12, 6, 6, 8, 8, 6, 9, 7, 6, 9, 10, 6, 8, 6, 6, 7, 6, 6, 6, 8, 6, 7, 6, 10, 6, 6, 6, 10, 6,
    9, 8, 6, 6, 6, 6, 6, 6, 6,
  ]
  var counts = staged([(40, 64, 0.0)]).counted()
  for row, edit cohort in counts.cohorts {
    for at in 0..min(last_ages[row], cohort.finished.size) {
      cohort.finished[at] = max(32 >> at, 1)
    }
  }

  expect said_of_table(counts) == [no_difference("2025-05-26"), nothing_found]
}

fn silent_week(monday: Str) -> Text {
  "Bad week of {monday}: 100% below an ordinary week, across cohorts."
}

// Two pilots, seven weeks without sign-ups, and a launch whose second and third weeks are silent.
fn said_after_pause(parts: [(Int, Int, F64)]) -> List<Text> {
  log = Exact { ..staged(parts), week_factors: in_a_row(10, 2, 0.0) }
  said_of_table(planted.paused(log.counted(), pilots: 2, launch: 9))
}

test "after a pause in sign-ups, silent weeks make no difference between cohorts" {
  expect said_after_pause([(15, 200, 0.4)])
    == [no_difference("2025-03-24"), silent_week("2025-03-17"), silent_week("2025-03-24")]
}

test "nor do they add to a real fall" {
  expect said_after_pause([(13, 200, 0.4), (6, 200, 0.24)]) == [
    "Newer users leave sooner. Cohorts since 2025-04-07 are 40% less active than older ones at the same age.",
    silent_week("2025-03-17"),
    silent_week("2025-03-24"),
  ]
}

test "with only the last four weeks' visits, chance is no verdict" {
  var counts = staged([(25, 500, 0.0)]).counted()
  var rng = random.new(2)
  for row, edit cohort in counts.cohorts {
    for at in max(21 - row, 0)..cohort.finished.size {
      cohort.finished[at] = List.filled_by(500, _ => rng.chance(0.4)).count(visits => visits)
    }
  }

  expect said_of_table(counts)[0].starts_with("No clear difference")
}

test "but a lasting fall is" {
  log = Exact { ..staged([(8, 200, 0.4), (8, 200, 0.24)]), week_factors: in_a_row(1, 12, 0.0) }
  expect said_of(log)
    == [
      "Newer users leave sooner. Cohorts since 2025-03-03 are 40% less active than older ones at the same age.",
    ] + List.filled_by(11, at => silent_week("{weeks.date_of(sample.start + 7 * (at + 2))}"))
}

test "an uneven outage in the last week doesn't hide a lasting fall" {
  var counts = staged([(5, 400, 0.54), (5, 200, 0.325)]).counted()
  for edit cohort in counts.cohorts {
    cohort.finished[cohort.finished.size - 1] = if cohort.size == 400 { 108 } else { 49 }
  }

  expect said_of_table(counts)[0].starts_with("Newer users leave sooner")
}
