import ./activity { Event }
import ./drawn { Counts, Headcount, Sixths }
import ./model { Cell, Row }
import ./picture
import ./planted { Exact, in_a_row, staged }
import ./report { Settings }
import ./sample { Plan }
import ./text_table
import ./triangle { Cohort, Triangle }

fn report_of(counts: Triangle, settings: Settings = Settings {}) -> Report {
  log = planted.log_of(counts)
  report.build(log, Settings { ..settings, as_of: log.cutoff })
}

// Cohorts from 2025-01-06 on, each given as its size and its active users at each finished age.
fn table_of(rows: [(Int, List<Int>)]) -> Triangle {
  drawn.table(rows.map(((size, active)) => Counts { size, active }), finished_weeks: rows[0].1.size)
}

const four_cohorts = table_of([
  (50, [30, 22, 20, 20, 20, 20]),
  (50, [29, 25, 21, 21, 21]),
  (40, [24, 16, 15, 15]),
  (60, [35, 26, 24]),
])

test "the best and the worst are named, among the cohorts that are shown" {
  expect lines(report_of(four_cohorts), 2)
    == ["Best at W2: cohort of 2025-01-13, 50%.", "Worst at W2: cohort of 2025-01-20, 40%."]
  expect lines(report_of(four_cohorts, Settings { since: sample.start + 14 }), 2)
    == ["Best at W2: cohort of 2025-01-27, 43%.", "Worst at W2: cohort of 2025-01-20, 40%."]
}

test "exact shares are compared, and a tie goes to the newer cohort" {
  close = report_of(table_of([
    (149, [75, 60, 60, 60, 60, 60]),
    (100, [50, 40, 40, 40, 40]),
    (50, [25, 18, 18, 18]),
    (100, [50, 36, 36]),
  ]))
  expect lines(close, 2)
    == ["Best at W2: cohort of 2025-01-06, 40%.", "Worst at W2: cohort of 2025-01-27, 36%."]

  // Shares that only round to the same percentage aren't level.
  expect lines(close, 1)
    == ["Best at W1: cohort of 2025-01-06, 50%.", "Worst at W1: cohort of 2025-01-27, 50%."]
  expect lines(report_of(four_cohorts), 1)[0] == "Best at W1: cohort of 2025-01-20, 60%."
}

test "cohorts with one share are level, and it takes two to rank" {
  alike = report_of(table_of([
    (40, [20, 16, 16, 16, 16, 16]),
    (60, [30, 24, 24, 24, 24]),
    (50, [25, 20, 20, 20]),
  ]))
  expect lines(alike, 1) == ["The cohorts are level at W1: 50%."]

  // The third cohort's fifth week is unfinished, and so is the second's sixth.
  expect lines(alike, 5) == ["The cohorts are level at W5: 40%."]
  age = each(6, 7, 12, Int.max_value())
  expect lines(alike, age) == ["Too few cohorts to rank at W{age}."]
}

test "a cohort below the minimum size is neither the best nor the worst" {
  counts = staged([(1, 30, 0.5), (1, 29, 1.0), (1, 29, 0.0), (1, 30, 0.4)]).counted()
  expect lines(report_of(counts), 1)
    == ["Best at W1: cohort of 2025-01-06, 50%.", "Worst at W1: cohort of 2025-01-27, 40%."]
  expect lines(report_of(counts, Settings { min_size: 29 }), 1)
    == ["Best at W1: cohort of 2025-01-13, 100%.", "Worst at W1: cohort of 2025-01-20, 0%."]
  expect lines(report_of(counts), 2) == ["Too few cohorts to rank at W2."]
}

fn ranked(exact: Exact, age: Age) -> List<Text> { lines(report_of(exact.counted()), age) }

fn passed_over(age: Int, row: Int, percent: Str, way: Str) -> Text {
  date = weeks.date_of(sample.start + 7 * row)
  "Passed over at W{age}: cohort of {date}, {percent}, as other cohorts were {way} that week too."
}

test "a dip or rise that every cohort shares is no difference between them, named or not" {
  set_time_limit(120s)
  (first, length, factor) = (each(3, 6, 9), each(1, 4), each(0.0, 0.4, 0.88, 0.96, 1.1, 1.5))
  week_factors = in_a_row(first, length, factor)
  built = report_of(Exact { ..staged([(12, 100, 0.5)]), week_factors }.counted())
  for age in 1..=6 {
    hit = week_factors.keys().filter(week => week >= age).map(week => {
      passed_over(
        age,
        week - age,
        "{(50.0 * factor).to_fixed(0)}%",
        if factor < 1.0 { "down" } else { "up" },
      )
    })

    expect lines(built, age)[0] == "The cohorts are level at W{age}: 50%."
    expect lines(built, age)[1..] == hit
  }
}

// The second cohort is the best, and the sixth the worst.
const uneven = staged([(1, 500, 0.5), (1, 500, 0.54), (3, 500, 0.5), (1, 500, 0.46), (4, 500, 0.5)])

test "the cohort that an unusual week hit at that age is passed over" {
  factor = each(0.0, 0.4, 0.88, 1.12, 1.5)
  expect ranked(Exact { ..uneven, week_factors: in_a_row(6, 1, factor) }, 2) == [
    "Best at W2: cohort of 2025-01-13, 54%.",
    "Worst at W2: cohort of 2025-02-10, 46%.",
    passed_over(2, 4, "{(50.0 * factor).to_fixed(0)}%", if factor < 1.0 { "down" } else { "up" }),
  ]
}

test "that may leave too few" {
  expect ranked(Exact { ..uneven, week_factors: in_a_row(10, 1, 0.4) }, 9)
    == ["Too few cohorts to rank at W9.", passed_over(9, 1, "22%", "down")]
}

test "a cohort that's the best despite a bad week, or the worst despite a busy one, is named" {
  strong = staged([(4, 500, 0.3), (1, 500, 0.9), (5, 500, 0.3)])
  expect ranked(Exact { ..strong, week_factors: in_a_row(6, 1, 0.5) }, 2)[0]
    == "Best at W2: cohort of 2025-02-03, 45%."

  weak = staged([(4, 500, 0.6), (1, 500, 0.2), (5, 500, 0.6)])
  expect ranked(Exact { ..weak, week_factors: in_a_row(6, 1, 1.5) }, 2)[1]
    == "Worst at W2: cohort of 2025-02-03, 30%."
}

test "a faint dip doesn't excuse a poor cohort" {
  weak = staged([(4, 500, 0.5), (1, 500, 0.4), (5, 500, 0.5)])
  expect ranked(Exact { ..weak, week_factors: in_a_row(6, 1, 0.95) }, 2)[1]
    == "Worst at W2: cohort of 2025-02-03, 38%."
}

test "one odd cell is its cohort's, even in a week that no other cohort saw" {
  (row, age, active) = (each(0..5), each(1, 3), each(20, 45, 55, 80))
  var counts = staged([(8, 100, 0.5)]).counted()
  counts.cohorts[row].finished[age - 1] = active
  mention = "cohort of {weeks.monday(counts.cohorts[row].week)}, {active}%."
  expect lines(report_of(counts), age)[if active > 50 { 0 } else { 1 }].ends_with(mention)
}

type Column = Int where 1 <= it <= 8

// Each cohort has its own size and cells, and one week may be silent.
data OddTable { rows: [(Headcount, [Sixths; 6]); 6], outage: Column? }

fn OddTable.counted(self) -> Triangle {
  cohorts = @rows.map(
    ((size, levels)) => drawn.counts(size.users(large: 60, absent: 41), levels, out_of: 6)
  )
  drawn.table(cohorts, finished_weeks: 6, silent: @outage)
}

fn modeled_rows(counts: Triangle) -> List<Row> {
  counts.cohorts.map(cohort => Row {
    date: "{weeks.monday(cohort.week)}",
    users: cohort.size,
    is_growing: false,
    is_small: cohort.size < 30,
    cells: cohort.finished.map(active => Cell { active, users: cohort.size, is_over: true }),
  })
}

fn simulated_report(plan: Plan, seed: Int) -> Report {
  report.build(planted.simulated(plan, seed), Settings {})
}

test "a faint spell that the fit makes of chance costs no cohort its place" {
  // It takes the five weeks after the sample's outage to be 1% to 5% busier.
  built = simulated_report(sample.story(22, 900), 1)
  statuses = built.patterns.basis.fitted.calendar.unusual.values()
  expect statuses.count(status => status is :mildly_off(_) | :evened_out(_)) == 6
  expect lines(built, 4) == model.ranking(modeled_rows(built.triangle), 4)
}

test "with chance in the log, ordinary weeks change at most one ranking in twenty" {
  set_time_limit(120s)
  plan = Plan { weeks: 16, users: each(60, 500), gain: 0.3 }
  changed = List.filled_by(40, seed => simulated_report(plan, seed)).sum(built => {
    [1, 2, 4, 6, 8].count(
      age => lines(built, age) != model.ranking(modeled_rows(built.triangle), age)
    )
  })

  expect changed <= 10
}

test "and a day's outage makes its cohort the worst in at most one log in ten" {
  set_time_limit(120s)
  plan = Plan { weeks: 16, users: 1500, week_factors: in_a_row(10, 1, 0.88) }
  blamed = List.filled_by(20, seed => seed).count(seed => {
    lines(simulated_report(plan, seed), 4)[1].contains("2025-02-17")
  })

  expect blamed <= 2
}

test "the lines match a plain model, at each age that no unusual week touches" (odd: OddTable) {
  set_time_limit(120s)
  counts = odd.counted()
  built = report_of(counts)
  unusual = built.patterns.basis.fitted.calendar.unusual.keys()
    + built.patterns.weeks.filter(effect => effect.flag is not none).map(effect => effect.week)
  for age in 1..=8 {
    if counts.cohorts.any(cohort => unusual.any(week => week == cohort.week + age)) { continue }
    expect lines(built, age) == model.ranking(modeled_rows(counts), age)
  }
}

// The picture's elements. The first few hold its height, so they're dropped.
fn elements(svg: Str) -> List<Text> {
  (svg.cut_text("<text ").1 else panic("it has words")).split('<').map(element => "{element}")
}

test "in any log, just these lines are added, and they quote the table" (
  odd: OddTable,
  age: Column,
) {
  set_time_limit(120s)
  built = report_of(odd.counted())
  added = lines(built, age)
  (plain, svg) = (text_table.render(built), picture.render(built))
  expect text_table.render(built, rank: age).count("\n") == plain.count("\n") + added.size
  expect text_table.render(built, rank: age).replace("{added.join("\n")}\n", "") == plain

  // A line after them would move down.
  if built.caveats.is_empty() {
    expect picture.render(built, rank: age).count("<") == svg.count("<") + 2 * added.size
    expect elements(picture.render(built, rank: age)).first_items(elements(svg).size - 1)
      == elements(svg)[..elements(svg).size - 1]
  }

  for line in added {
    (date, some(percent)) = (line.cut_text("cohort of ").1 else continue).cut_text(", ")
      else panic("a percentage follows")
    row = plain.lines().first_where(one => one.starts_with("{date} ")) else panic("it isn't small")
    expect row.words().list()[age + 1] == percent.cut(',').0.trim_suffix(".")
  }
}

test "the lines follow a cohort that's too early to judge, and what was left out follows them" {
  var log = planted.log_of(staged([(7, 200, 0.5), (1, 200, 0.2)]).counted())
  log.record(Event { user: "stranger", kind: :visit, day: sample.start })
  built = report.build(log, Settings { as_of: log.cutoff })
  last = text_table.render(built, rank: 1).lines().last_items(4).map(line => "{line}")
  expect last[0].starts_with("Too early to judge the cohort of 2025-02-24")
  expect last[1..] == [
    "Best at W1: cohort of 2025-02-17, 50%.",
    "Worst at W1: cohort of 2025-02-24, 20%.",
    "Left out: 1 visitor with no sign-up.",
  ]

  words = elements(picture.render(built, rank: 1))
    .filter(element => element.starts_with("text "))
    .map(element => (element.cut('>').1 else "").replace("&#39;", "'"))
  expect words.last_items(4) == last
}

test "with three finished weeks, an outage makes no cohort the worst" {
  expect ranked(Exact { ..staged([(3, 200, 0.4)]), week_factors: in_a_row(3, 1, 0.25) }, 1)
    == ["Too early to rank at W1. That takes four finished weeks with returning users."]
}

test "it's too early to rank just if under four of the weeks shown had a returning user" {
  (total, hidden) = (each(2..=7), each(0, 1))
  log = Exact {
    ..staged([(total, 40, 0.5)]),
    week_factors: in_a_row(each(1..=total), each(0..=3), 0.0),
  }

  built = report_of(log.counted(), Settings { since: sample.start + 7 * hidden })
  age = each(1, 9)
  modeled = model.ranking(modeled_rows(built.triangle), age)
  if [modeled, lines(built, age)].any(said => said[0].starts_with("Too early")) {
    expect lines(built, age) == modeled
  }
}

test "a cohort that's passed over gets a line, even a weak one that isn't the worst" {
  two_weak = staged([(2, 200, 0.5), (1, 200, 0.2), (3, 200, 0.5), (1, 200, 0.3), (5, 200, 0.5)])
  expect ranked(Exact { ..two_weak, week_factors: in_a_row(10, 1, 0.5) }, 4) == [
    "Best at W4: cohort of 2025-03-03, 50%.",
    "Worst at W4: cohort of 2025-01-20, 20%.",
    "Passed over at W4: cohort of 2025-02-17, 15%, as other cohorts were down that week too.",
  ]
  expect ranked(Exact { ..staged([(10, 200, 0.3)]), week_factors: in_a_row(7, 1, 1.5) }, 4) == [
    "The cohorts are level at W4: 30%.",
    "Passed over at W4: cohort of 2025-01-27, 45%, as other cohorts were up that week too.",
  ]
}

type WeekNumber = Int where 2 <= it <= 12
type Tenths = Int where 0 <= it <= 15
type Strength = Int where 2 <= it <= 6

test "in any log, each cell beyond the ranking has a line that says so, oldest first" (
  strengths: [Strength; 3],
  odd_weeks: [(WeekNumber, Tenths); 3],
  age: Column,
) {
  set_time_limit(120s)
  parts = strengths.flat_map(tenths => [(3, 100, 0.4), (1, 100, F64(tenths) / 10.0)])
  week_factors = Map.of(odd_weeks, ((week, tenths)) => (Int(week), F64(tenths) / 10.0))
  built = report_of(Exact { ..staged(parts), week_factors }.counted())
  said = lines(built, age)
  (ranking, rest) = (
    said.filter(line => not line.starts_with("Passed")),
    said.filter(line => line.starts_with("Passed")),
  )
  expect said == ranking + rest

  // A cohort has 100 users, so its count is its percentage.
  shown = ranking.filter_map(line => line.cut_last(' ').1?.strip_suffix("%.")?.to_int())
  var possible = List<Text>(), unnamed = 0
  for row, cohort in built.triangle.cohorts {
    active = cohort.finished.get(age - 1) else continue
    (down, up) =
      (passed_over(age, row, "{active}%", "down"), passed_over(age, row, "{active}%", "up"))
    possible.append([down, up])
    if not rest.has(down) and not rest.has(up) { unnamed += 1 }
    if shown.min() is some(lowest) and active < lowest { expect rest.has(down) }
    if shown.max() is some(highest) and active > highest { expect rest.has(up) }
  }

  expect rest == possible.filter(line => rest.has(line))
  expect shown.is_empty() == (unnamed < 2)

  svg = picture.render(built, rank: age)
  expect said.all(line => svg.contains(">{line}</text>"))
}

test "a weak cohort is the worst, though its cell is in a bad week" {
  one_weak = staged([(5, 200, 0.4), (1, 200, 0.2), (6, 200, 0.4)])
  expect ranked(Exact { ..one_weak, week_factors: in_a_row(9, 1, 0.5) }, 4)
    == ["Best at W4: cohort of 2025-03-03, 40%.", "Worst at W4: cohort of 2025-02-10, 10%."]
}

test "so is the sample's, at the age at which the outage hit it" {
  said = lines(simulated_report(sample.story(22, 900), 1), 9)
  expect said.size == 2 and said[1].starts_with("Worst at W9: cohort of 2025-02-17, ")
}

test "unusual weeks never excuse the weakest cohort, or deny the strongest, unless one is silent" {
  set_time_limit(120s)
  (odd, nearly, factors) =
    [(0.2, 0.3, [0.0, 0.1, 0.5, 0.7, 0.9]), (0.6, 0.5, [1.1, 1.2, 1.3, 1.4, 1.6])][each(0..2)]
  (row, rival, age) = (each(2, 6), each(3, 8), each(1, 3))
  shares =
    List.filled_by(14, at => if at == row { odd } else if at == rival { nearly } else { 0.4 })

  // Its own cell is hit, and so is that of the next such cohort, or of an ordinary one.
  factor = factors[each(0..5)]
  week_factors = Map.of_pairs([(row + age, factor), (each(rival, 9) + age, factors[each(1, 3)])])
  said = ranked(Exact { users: 1000, shares, week_factors }, age)
  cell = "cohort of {weeks.date_of(sample.start + 7 * row)}, {(100.0 * odd * factor).round()}%"
  title = if factor == 0.0 { "Passed over" } else if odd < 0.4 { "Worst" } else { "Best" }
  expect said.any(line => line.starts_with("{title} at W{age}: {cell}"))
}
