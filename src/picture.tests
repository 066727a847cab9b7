import ./activity { Activity, Event, Kind }
import ./planted
import ./report { Settings }
import ./sample { Plan }
import ./weeks { Day }

fn picture_of(plan: Plan) -> Text {
  render(report.build(planted.simulated(plan, 1), Settings {}))
}

test "finished cells are shaded, and each cohort's unfinished week is hatched" {
  svg = picture_of(Plan { weeks: 5, users: 50 })
  expect svg.starts_with("<svg xmlns='http://www.w3.org/2000/svg'") and svg.ends_with("</svg>\n")
  expect svg.count("<g class='cell'>") == 3 + 2 + 1
  expect svg.count("<g class='average'>") == 3
  expect svg.count("<g class='unfinished'>") == 4
}

test "a small cohort is faded, and doesn't set the scale" {
  plan = Plan {
    weeks: 5,
    users: 300,
    size_factors: Map.of_pairs([(1, 0.03)]),
    cohort_factors: Map.of_pairs([(1, 9.0), (0, 0.5), (2, 0.5)]),
  }

  expect picture_of(plan).count("<g class='row small'><title>Cohort of 2025-01-13<") == 1
  expect Scale(report.build(planted.simulated(plan, 1), Settings {})).top_percent == 30
}

// The boxes of the outline that has this tooltip.
fn outlined(svg: Str, tooltip: Str) -> List<Text> {
  group = (svg.cut_text("<title>{tooltip}</title>").1 else "").cut_text("</g>").0
  group.split_text("<rect ")
    .filter_map(rect => rect.strip_prefix("class='outline' "))
    .map(rest => "{rest.cut_text(" rx").0}")
}

test "a row, a diagonal and a column are outlined, up to the unfinished week" {
  // Cells are 59 by 26, from (340, 320).
  svg = picture_of(sample.story(12, 500))
  expect outlined(svg, "Weak cohort of 2025-01-27") == ["x='188' y='398' width='565' height='26'"]
  expect outlined(svg, "Drop at W6") == ["x='635' y='320' width='59' height='130'"]
  expect outlined(svg, "Bad week of 2025-03-03") == List.filled_by(
    8,
    row => "x='{340 + 59 * (7 - row)}' y='{320 + 26 * row}' width='59' height='26'",
  )
}

test "a cohort below the minimum size is neither outlined nor named" {
  log = planted.simulated(sample.story(12, 500), 1)
  expect not render(report.build(log, Settings { min_size: 885 })).contains("Weak cohort")
  expect render(report.build(log, Settings { min_size: 30 }))
    .contains(">Weak cohort of 2025-01-27</text>")
}

// The points of each line of this class.
fn curves(svg: Str, class: Str) -> List<List<Text>> {
  pieces = svg.split_text("<polyline class='curve {class}' points='").list()
  pieces[1..].map(piece => piece.cut('\'').0.words().map(point => "{point}"))
}

test "the margins have a point for each finished age, judged cohort and finished week" {
  svg = picture_of(sample.story(12, 500))

  // The first line of each of these classes is its sample in the legend.
  expect curves(svg, "everyone")[1].size == 10
  expect curves(svg, "newer")[1].size == 5

  // W1 averages 47%, on an axis that rises from 0 at y = 258 to 60% at y = 128.
  expect curves(svg, "everyone")[1][0] == "369,156"

  // Of the 12 cohorts, one is small and two have no finished week.
  expect curves(svg, "effect").map(points => points.size) == [9, 10]
  expect svg.count("<circle class='cohort'") == 1 and svg.count("<circle class='week'") == 1
}

type Person = Int where 0 <= it <= 7
type EarlyDay = Int where 4 <= it <= 45
data Entry { person: Person, kind: Kind, day: EarlyDay }

// The model goes by the spec's words, with nothing of the code's. Day 4 is Monday 1970-01-05.
fn model_tooltips(entries: [Entry], as_of: Day) -> List<Text> {
  mondays = ["1970-01-05", "1970-01-12", "1970-01-19", "1970-01-26", "1970-02-02", "1970-02-09"]
  known = entries.filter(entry => entry.day <= as_of)
  var averages = List.filled(6, (0, 0)), cells = List<Text>()
  for week, date in mondays {
    start = 4 + 7 * week
    members = List.filled_by(8, person => person).filter(person => {
      signups = known.filter(entry => entry.person == person and entry.kind is :signup)
      signups.map(entry => entry.day).min() is some(day) and start <= day < start + 7
    })

    for age in 1..6 {
      from = start + 7 * age
      if members.is_empty() or from > as_of { break }
      active = members.count(person => known.any(entry => {
        entry.person == person and entry.kind is :visit and from <= entry.day < from + 7
      }))

      is_over = from + 6 < as_of
      cells.push("{date}, W{age}{if is_over { "" } else { " so far" }}: {active} of {members.size}")
      if is_over {
        averages[age] = (averages[age].0 + active, averages[age].1 + members.size)
      }
    }
  }

  for age, (active, users) in averages {
    if users > 0 { cells.push("Average, W{age}: {active} of {users}") }
  }

  cells.sorted()
}

test "every cell and average in the picture matches a plain model" (
  entries: List<Entry>,
  as_of: EarlyDay,
) {
  var log = Activity(as_of)
  for entry in entries {
    log.record(Event { user: "{entry.person}", kind: entry.kind, day: entry.day })
  }

  built = report.build(log, Settings { as_of, min_size: 2 }) catch _ {
    expect not entries.any(entry => entry.kind is :signup and entry.day <= as_of)
    return
  }

  svg = render(built)
  var drawn = List<Text>()
  for piece in svg.split_text("<g class='") {
    (class, some(rest)) = piece.cut_text("'><title>") else continue
    if class is "cell" | "average" | "unfinished" {
      drawn.push(rest.cut_text(" (").0)
      expect rest.cut_text("</g>").0.contains("hatched") == rest.cut(':').0.ends_with("so far")
    }
  }

  expect drawn.sorted() == model_tooltips(entries, as_of)
}
