import ./activity { Activity, Event, Kind }
import ./draw { Area }
import ./drawn { Counts, Headcount, Quarters }
import ./model { Cell, Run }
import ./planted { Exact, staged }
import ./report { Scope, Settings }
import ./sample { Plan }
import ./text_table
import ./triangle { Cohort, Triangle }
import ./weeks { Day }

fn picture_of(plan: Plan) -> Text {
  render(report.build(planted.simulated(plan, 1), Settings {}))
}

fn exact_picture(exact: Exact) -> Text {
  log = planted.log_of(exact.counted())
  render(report.build(log, Settings { as_of: log.cutoff }))
}

test "finished cells are shaded, and each cohort's unfinished week is hatched" {
  svg = picture_of(Plan { weeks: 5, users: 50 })
  expect svg.starts_with("<svg xmlns='http://www.w3.org/2000/svg'") and svg.ends_with("</svg>\n")
  expect svg.count("<g class='cell'>") == 3 + 2 + 1
  expect svg.count("<g class='average'>") == 3
  expect svg.count("<g class='unfinished'>") == 4
}

test "a small cohort is faded, and doesn't set the scale" {
  plan = Plan {
    weeks: 5,
    users: 300,
    size_factors: Map.of_pairs([(1, 0.03)]),
    cohort_factors: Map.of_pairs([(1, 9.0), (0, 0.5), (2, 0.5)]),
  }

  expect picture_of(plan).count("<g class='row small'><title>Cohort of 2025-01-13<") == 1
  expect Scale(report.build(planted.simulated(plan, 1), Settings {})).top_percent == 30
}

// The boxes of the outline that has this tooltip.
fn outlined(svg: Str, tooltip: Str) -> List<Text> {
  group = (svg.cut_text("<title>{tooltip}</title>").1 else "").cut_text("</g>").0
  group.split_text("<rect ")
    .filter_map(rect => rect.strip_prefix("class='outline' "))
    .map(rest => "{rest.cut_text(" rx").0}")
}

test "a row, a diagonal and a column are outlined, up to the unfinished week" {
  // Cells are 59 by 26, from (340, 320).
  svg = picture_of(sample.story(12, 500))
  expect outlined(svg, "Weak cohort of 2025-01-27") == ["x='188' y='398' width='565' height='26'"]
  expect outlined(svg, "Drop at W6") == ["x='635' y='320' width='59' height='130'"]
  expect outlined(svg, "Bad week of 2025-03-03") == List.filled_by(
    8,
    row => "x='{340 + 59 * (7 - row)}' y='{320 + 26 * row}' width='59' height='26'",
  )
}

test "a cohort below the minimum size is neither outlined nor named" {
  log = planted.simulated(sample.story(12, 500), 1)
  expect not render(report.build(log, Settings { min_size: 885 })).contains("Weak cohort")
  expect render(report.build(log, Settings { min_size: 30 }))
    .contains(">Weak cohort of 2025-01-27</text>")
}

// A cohort keeps to one level, except that it may be silent at one age.
data OddRow { size: Headcount, level: Quarters, silent_age: u8? }

fn OddRow.counts(self) -> Counts {
  levels = List.filled_by(8, at => if @silent_age.map(age => Int(age)) == at { 0 } else { @level })
  drawn.counts(@size.users(large: 45), levels, out_of: 4)
}

// A steady cohort comes before these, and the outage spares it.
fn odd_report(rows: [OddRow; 9], outage: u8) -> Report {
  var counts =
    drawn.table(rows.map(row => row.counts()), finished_weeks: 8, silent: Int(outage) + 1)
  week = weeks.week_of(sample.start) - 1
  counts.cohorts.insert(0, Cohort { week, size: 30, finished: List.filled(9, 15), so_far: 0 })
  log = planted.log_of(counts)
  report.build(log, Settings { as_of: log.cutoff })
}

fn number_in(element: Str, attribute: Str) -> Int {
  between(" {element}", " {attribute}='", "'").to_int() else panic("pixels are whole")
}

fn box_of(rect: Str) -> Area {
  (x, y) = (number_in(rect, "x"), number_in(rect, "y"))
  Area { x, y, width: number_in(rect, "width"), height: number_in(rect, "height") }
}

fn overlap(one: Area, other: Area) -> Bool {
  one.x < other.right()
    and other.x < one.right()
    and one.y < other.bottom()
    and other.y < one.bottom()
}

test "in any log, just the findings are outlined, and no small cohort or hatched cell is" (
  rows: [OddRow; 9],
  outage: u8,
) {
  set_time_limit(120s)
  built = odd_report(rows, outage)
  (svg, printed) = (render(built), text_table.render(built))
  for cohort in built.triangle.cohorts {
    name = " cohort of {weeks.monday(cohort.week)}"
    expect svg.contains(name) == printed.contains(name)
    if cohort.size < 30 { expect not svg.contains(name) }
  }

  // Each finding has an outline in the grid, and one in the key.
  found = findings.list(built)
  expect svg.count(" low'><title>") + svg.count(" high'><title>") == 2 * found.size
  hatched = svg.split_text("<rect class='hatched' ").list()[1..].map(rest => box_of(rest))
  for finding in found {
    boxes = outlined(svg, finding.title).map(attributes => box_of(attributes))
    expect not boxes.is_empty() and printed.contains("\n{finding.title}: {finding.detail}.\n")
    expect not boxes.any(box => hatched.any(cell => overlap(box, cell)))
  }
}

// The points of each line of this class.
fn curves(svg: Str, class: Str) -> List<List<Text>> {
  pieces = svg.split_text("<polyline class='curve {class}' points='").list()
  pieces[1..].map(piece => piece.cut('\'').0.words().map(point => "{point}"))
}

test "the margins have a point for each finished age, judged cohort and finished week" {
  svg = picture_of(sample.story(12, 500))

  // The first line of each of these classes is its sample in the legend.
  expect curves(svg, "everyone")[1].size == 10
  expect curves(svg, "newer")[1].size == 5

  // W1 averages 47%, on an axis that rises from 0 at y = 258 to 60% at y = 128.
  expect curves(svg, "everyone")[1][0] == "369,156"

  // Of the 12 cohorts, one is small and two have no finished week.
  expect curves(svg, "effect").map(points => points.size) == [9, 10]
  expect svg.count("<circle class='cohort'") == 1 and svg.count("<circle class='week'") == 1
}

test "a flood in the unfinished week changes nothing that's drawn of the finished ones" {
  calm = planted.simulated(sample.story(12, 500), 1)
  var flooded = copy calm
  day = calm.latest else panic("the sample has events")
  for user in calm.users.keys() {
    flooded.record(Event { user, kind: :visit, day })
    flooded.record(Event { user: "new {user}", kind: :signup, day })
  }

  (before, after) =
    (render(report.build(calm, Settings {})), render(report.build(flooded, Settings {})))
  expect drawn_cells(before) != drawn_cells(after)
  expect drawn_cells(before).filter(cell => not cell.is_hatched)
    == drawn_cells(after).filter(cell => not cell.is_hatched)

  // The headline follows the title. The outlines, the curves and the findings follow the grid.
  expect words_in(before)[1..3] == words_in(after)[1..3]
  expect between(before, "<g class='age low'>", "</svg>")
    == between(after, "<g class='age low'>", "</svg>")
}

// The model's day 0.
const first_day = 20_836

fn modeled_picture(plan: Run) -> Text {
  var log = Activity(first_day + plan.cutoff())
  for entry in plan.entries() {
    kind: Kind = if entry.is_signup { :signup } else { :visit }
    log.record(Event { user: "{entry.person}", kind, day: first_day + entry.day })
  }

  as_of = plan.as_of.map(day => Day(first_day + day))
  since = plan.since.map(day => Day(first_day + day))
  render(report.build(log, Settings { min_size: plan.min_size, as_of, since }))
}

// What's between the first `before` and the next `after`.
fn between(text: Str, before: Str, after: Str) -> Str {
  (text.cut_text(before).1 else panic("it has {before}")).cut_text(after).0
}

// The words of each text element in a piece of a picture.
fn words_in(svg: Str) -> List<Text> {
  svg.split_text("<text ").list()[1..].map(element => "{between(element, ">", "<")}")
}

data DrawnCell { class: Text, tooltip: Text, words: List<Text>, is_hatched: Bool }

fn drawn_cells(svg: Str) -> List<DrawnCell> {
  var drawn = List<DrawnCell>()
  for piece in svg.split_text("<g class='") {
    (class, some(rest)) = piece.cut_text("</g>").0.cut_text("'><title>") else continue
    if class is not "cell" | "average" | "unfinished" { continue }
    tooltip = rest.cut('<').0
    drawn.push(DrawnCell {
      class,
      tooltip,
      words: words_in(rest),
      is_hatched: rest.contains("hatched"),
    })
  }

  drawn
}

fn modeled_cell(class: Str, place: Str, cell: Cell) -> DrawnCell {
  tooltip = "{place}: {cell.active} of {cell.users} ({cell.percent()})"
  DrawnCell { class, tooltip, words: [cell.percent()], is_hatched: not cell.is_over }
}

test "every cell and average in the picture matches a plain model" (plan: Run) {
  set_time_limit(120s)
  svg = modeled_picture(plan) catch _ {
    expect plan.refusal() is not none
    return
  }

  var cells = List<DrawnCell>()
  for at, cell in plan.averages() {
    cells.push(modeled_cell("average", "Average, W{at + 1}", cell))
  }

  for row in plan.rows() {
    for at, cell in row.cells {
      (class, suffix) = if cell.is_over { ("cell", "") } else { ("unfinished", " so far") }
      cells.push(modeled_cell(class, "{row.date}, W{at + 1}{suffix}", cell))
    }
  }

  expect drawn_cells(svg) == cells
}

test "so do its rows' labels, its title and what it left out" (plan: Run) {
  set_time_limit(120s)
  if plan.refusal() is not none { return }
  svg = modeled_picture(plan)
  drawn = svg.split_text("<g class='row").list()[1..]
  expect drawn.size == plan.rows().size
  for at, row in plan.rows() {
    labels = drawn[at].cut_text("<g ").0.cut_text("</g>").0
    expect words_in(labels) == [row.date, "{row.users}"]
    expect (labels.starts_with(" small"), labels.contains("hatched"))
      == (row.is_small, row.is_growing)
  }

  words = words_in(svg)
  users = model.counted(plan.rows().sum(row => row.users), "user")
  expect words[0] == "Weekly retention of {users}, as of {model.date(plan.exported())}"
  first = words.find_where(line => line.starts_with("Left out") or line.starts_with("The log"))
  expect words[first else words.size..] == plan.caveats()
}

test "so does the curve of everyone, to the pixel" (plan: Run) {
  set_time_limit(120s)
  if plan.refusal() is not none { return }
  svg = modeled_picture(plan)
  points = curves(svg, "everyone")[1]
  expect points.size == plan.averages().size

  // The axis rises from 0 at y = 258 to its top label at y = 128.
  top = words_in(between(svg, "Average share active, by age", "Everyone"))[2].trim_suffix("%")
  for at, cell in plan.averages() {
    height = 258 - (points[at].cut(',').1?.to_int() else panic("a point has a y"))
    exact = 130.0 * 100.0 * F64(cell.active) / F64(cell.users) / (top.to_float() else 0.0)
    expect (F64(height) - exact).abs() <= 0.5 + 1e-9
  }
}

// Where the text element with these words is.
fn place_of(svg: Str, words: Str) -> (Int, Int) {
  element = svg.split_text("<text ").first_where(text => text.contains("'>{words}</text>"))
    else panic("the picture says {words}")
  (number_in(element, "x"), number_in(element, "y"))
}

// The first shape after this tooltip.
fn shape_after(svg: Str, tooltip: Str) -> Text { between(svg, "<title>{tooltip}</title>", "/>") }

test "each cell is under its age and level with its label" (plan: Run) {
  set_time_limit(120s)
  if plan.refusal() is not none { return }
  svg = modeled_picture(plan)
  for cell in drawn_cells(svg) {
    center = box_of(shape_after(svg, cell.tooltip)).center()
    label = cell.tooltip.cut(',').0
    age = between(cell.tooltip, ", ", ":").trim_suffix(" so far")
    expect (center.x, center.y) == (place_of(svg, age).0, place_of(svg, label).1)
  }
}

test "a larger share is darker, from the palest at 0 to the darkest at the best" {
  svg = exact_picture(Exact { users: 100, shares: [0.0, 0.1, 0.2, 0.4, 0.6, 0.8] })
  first_weeks =
    drawn_cells(svg).filter(cell => cell.class == "cell" and cell.tooltip.contains("W1:"))
  fills = first_weeks.map(cell => "{between(shape_after(svg, cell.tooltip), "fill='", "'")}")
  expect (fills.size, fills[0], fills[5]) == (6, "#f7faf0", "#123674")

  // Red comes first in a color, and falls all along the scale.
  expect fills == fills.sorted().reversed() and Set.of(fills).size == 6
}

test "cells are numbered up to 53 columns, and keep their tooltips after that" {
  columns = each(53, 54)
  cells = drawn_cells(exact_picture(Exact { users: 2, shares: List.filled(columns - 1, 0.5) }))
  expect cells.all(
    cell => cell.tooltip.contains(" of ") and cell.words.is_empty() == (columns > 53)
  )
}

test "a strong cohort's outline is dashed, and a weak one's isn't" {
  svg = exact_picture(Exact { users: 1000, shares: [0.5, 0.5, 0.2, 0.5, 0.5, 0.8, 0.5, 0.5, 0.5] })
  expect svg.contains("<g class='cohort low'><title>Weak cohort of 2025-01-20<")
  expect svg.contains("<g class='cohort high'><title>Strong cohort of 2025-02-10<")
}

test "the margins show each half, cohort and week where their labels say" {
  shares = planted.stretches([(6, 0.4), (6, 0.6)])
  svg = exact_picture(Exact { users: 1000, shares, week_factors: planted.in_a_row(7, 1, 0.6) })

  // The axis of ages rises from 0 at y = 258 to 60% at y = 128. Each label follows its sample.
  for (class, label, y) in [("older", "before", 171), ("newer", "since", 128)] {
    expect words_in(between(svg, "curve {class}", "</svg>"))[0] == "Cohorts {label} 2025-02-17 *"
    expect curves(svg, class)[1].all(point => point.ends_with(",{y}"))
  }

  // Cohorts are 20% off the median, on an axis from −25% at x = 44 to +25% at x = 168.
  expect curves(svg, "effect")[0]
    == List.filled_by(12, row => "{if row < 6 { 56 } else { 156 }},{333 + 26 * row}")

  // The bad week is under the top row's seventh cell, and 10 points up an axis of 75 in 80 pixels.
  dot = between(svg, "<circle class='week'", "/>")
  expect (number_in(dot, "cx"), number_in(dot, "cy"))
    == (place_of(svg, "W7").0, place_of(svg, "−50%").1 - 11)
}

// The picture of a split log, and the lines that follow the segments' table in its text.
fn split_picture(segments: [(Str, Exact)], column: Str = "channel") -> (Text, List<Text>) {
  log = planted.split_log_of(segments)
  whole = report.build(log, Settings { as_of: log.cutoff })
  split = breakdown.build(log, whole, column)
  printed = text_table.render(whole, split)
  lines = (printed.split_text("\n\n").last() else panic("there's text")).lines()
  (render(whole, split), lines.map(line => "{line}"))
}

// A log with every kind of line. The second segment has a campaign, and the third is new.
fn three_segments(second: Str, third: Str) -> List<(Str, Exact)> {
  [
    ("organic", staged([(10, 200, 0.6)])),
    (second, staged([(2, 40, 0.3), (1, 600, 0.3), (7, 40, 0.3)])),
    (third, staged([(5, 0, 0.0), (5, 60, 0.45)])),
  ]
}

test "the picture has every line about the segments, and the first is under the headline" {
  (svg, lines) = split_picture(three_segments("ads", "tv"))
  expect lines.map(line => line.first_bytes(4))
    == ["Like", "Mix:", "Not ", "The ", "orga", "ads:", "tv: "]
  words = words_in(svg)
  expect words[3] == lines[0] and words.last_items(6) == lines[1..]
  expect place_of(svg, words[2]).1 < place_of(svg, lines[0]).1 < place_of(svg, words[2]).1 + 24
  expect place_of(svg, lines[6]).1 < number_in(svg, "height")
}

test "a pooled segment has no curve, but may be named in a line, however odd its name" {
  odd = "<pt>{"x".repeat(500)}"
  listed = "a b c d e f g h".split(' ').map(name => (name, staged([(10, 20, 0.6)])))
  pooled = [("nz", staged([(10, 10, 0.6)])), (odd[..], staged([(5, 0, 0.0), (5, 35, 0.2)]))]
  (svg, lines) = split_picture(listed + pooled)
  words = words_in(svg)
  expect words[3] == lines[0] and lines[0].starts_with("Like for like: No clear difference")
  expect words.any(line => line.starts_with("Mix: ") and line.contains("x…x"))
  expect words.has("Not compared: 1 pooled segment.") and not svg.contains("<pt>")
  expect svg.contains("curve segment9") and not svg.contains("curve segment10")
}

test "each segment has a labelled curve of its averages" {
  (svg, _) = split_picture(three_segments("ads", "tv"))

  // The axis falls 190 pixels from 60%, level with the title, to 0.
  top = place_of(svg, "Average share active, by channel").1
  for at, (name, ages, depth) in [("organic", 10, 0), ("ads", 10, 95), ("tv", 5, 47)] {
    class = "segment{at + 1}"
    expect words_in(between(svg, "curve {class}", "</svg>"))[0] == name
      and svg.contains(".{class} ")
    expect curves(svg, class)[1]
      == List.filled_by(ages, age => "{place_of(svg, "W{age + 1}").0},{top + depth}")
  }
}

test "no name gets into the picture's markup, or runs off it" {
  odd = each("</text><script>&'\"]]>", "a\n\u{0}\u{202e}\u{ffff}", "W", "語").repeat(each(1, 500))
  segments = three_segments(odd, "{odd}2")
  (svg, _) = split_picture(segments, column: odd)
  plain = split_picture(three_segments("ads", "tv")).0
  expect (svg.count("<"), svg.count("\n")) == (plain.count("<"), plain.count("\n"))
  expect not svg.contains("\u{202e}") and not svg.contains("\u{ffff}")

  log = planted.split_log_of(segments)
  alone = report.build(log, Settings { as_of: log.cutoff })
      .only(log, Scope { column: odd, segment: odd })
    else panic("it has sign-ups")
  for drawn in [svg, render(alone)] {
    // Each of these is at most 12 pixels wide, and the rest of a line about 5.5 a character.
    for line in words_in(drawn) {
      wide = line.count("W") + line.count("語")
      if wide > 1 {
        right = padding + 12 * wide + 11 * (line.char_count() - wide) / 2
        expect right < number_in(drawn, "width") < 1600
      }
    }
  }

  // A label ends before the axis's numbers begin, at x = 300.
  label = words_in(between(svg, "curve segment2", "</svg>"))[0]
  expect 62 + 12 * (label.count("W") + label.count("語")) < 300
}
