// The curves around the grid: by age above it, by cohort to its left and by calendar week below.
import markup
import ./breakdown { Segment }
import ./draw { Area, Point }
import ./evidence { Direction }
import ./findings { Shape }
import ./layout { Layout, heading_row, padding }
import ./names
import ./report { Report }
import ./triangle { Share }
import ./weeks

const age_chart_height = 130
const segment_chart_height = 190
const cohort_chart_width = 136
const week_chart_height = 80
const least_date_spacing = 76

// An effect above +200% is drawn at the edge, so that it doesn't flatten the rest of its curve.
const largest_change = 200.0

// The room that the calendar weeks' curve takes, with its labels.
pub const week_margin = week_chart_height + 60

// The same for the segments' curves.
pub const segment_margin = segment_chart_height + 60

// The room for a curve's label, in multiples of its font's size.
const label_ems = 19

const segment_style: Html = embed "segment_style.svg"

// A range of percentages, laid along pixels from `start` to `end`.
data Axis { low: Int, high: Int, start: Int, end: Int } where low < high

fn Axis.at(self, percent: F64) -> Int {
  offset = (percent - F64(@low)) / F64(@high - @low) * F64(@end - @start)
  @start + (offset.round().to_int() else panic("effects and shares are finite"))
}

// The least multiple of `step` that's at least every one of the percentages, and at least `step`.
fn reach(percents: [F64], step: Int) -> Int {
  largest = percents.max_by(percent => percent) else 0.0
  max(largest.ceil().to_int() else panic("effects and shares are finite"), 1).round_up(step)
}

// An axis for changes from the usual, which is 0. Nothing can fall by more than 100%.
fn change_axis(ratios: [F64], start: Int, end: Int) -> Axis {
  fall = reach(ratios.map(ratio => -change(ratio)), 25)
  Axis { low: -fall, high: reach(ratios.map(change), 25), start, end }
}

fn change(ratio: F64) -> F64 { min((ratio - 1.0) * 100.0, largest_change) }

fn signed(percent: Int) -> Text {
  if F64(percent) == largest_change { return "≥+{percent}%" }
  if percent > 0 { "+{percent}%" } else if percent < 0 { "−{-percent}%" } else { "0" }
}

fn marker(point: Point, shape: Shape, flag: Direction?) -> Html {
  if flag is none { draw.dot(point, 2, "effect") } else { draw.dot(point, 5, shape.name) }
}

fn rule(chart: Area, y: Int, is_zero: Bool, label: Str) -> List<Html> {
  ends = [Point { x: chart.x, y }, Point { x: chart.right(), y }]
  [
    draw.line(ends, if is_zero { "zero" } else { "rule" }),
    draw.text(chart.x - 10, y, "quiet end", label),
  ]
}

data Curve { class: Text, label: Text, shares: List<Share>, needs_dots: Bool = false }

fn average_curves(report: Report) -> List<Curve> {
  everyone = report.triangle.averages()
  var curves: List<Curve> = [
    Curve { class: "everyone", label: "Everyone, in all finished weeks", shares: everyone },
  ]
  if report.patterns.trend is some(trend) {
    split = weeks.monday(trend.split)
    curves.push(Curve { class: "older", label: "Cohorts before {split} *", shares: trend.older })
    curves.push(Curve { class: "newer", label: "Cohorts since {split} *", shares: trend.newer })
  }

  curves
}

// Draws shares by age in a chart that's as wide as the grid, with their labels to its left.
fn draw_curves(title: Str, curves: [Curve], chart: Area, layout: Layout) -> List<Html> {
  percents = curves
    .flat_map(curve => curve.shares.filter_map(share => share.fraction()))
    .map(share => share * 100.0)
  top = if reach(percents, 2) > 10 { reach(percents, 20) } else { reach(percents, 2) }
  axis = Axis { low: 0, high: top, start: chart.bottom(), end: chart.y }

  var parts: List<Html> = [draw.text(padding, chart.y, "strong", title)]
  for tick in [0, top / 2, top] {
    parts.append(rule(chart, axis.at(F64(tick)), tick == 0, "{tick}%"))
  }

  for number, curve in curves {
    var points = List<Point>()
    for at, share in curve.shares {
      fraction = share.fraction() else continue
      points.push(Point { x: layout.cell(0, at + 1).center().x, y: axis.at(fraction * 100.0) })
    }

    y = chart.y + 24 + 20 * number
    parts.push(
      draw.line([Point { x: padding, y }, Point { x: padding + 22, y }], "curve {curve.class}")
    )
    parts.push(draw.text(padding + 30, y, "dark", curve.label))
    parts.push(draw.line(points, "curve {curve.class}"))
    if curve.needs_dots or not layout.is_compact() {
      parts.append(points.map(point => draw.dot(point, 3, curve.class)))
    }
  }

  parts
}

pub fn draw_ages(report: Report, layout: Layout) -> List<Html> {
  bottom = layout.cell(heading_row, 1).y - 4
  chart = Area { ..layout.grid(), y: bottom - age_chart_height, height: age_chart_height }
  curves = average_curves(report)
  var parts = draw_curves("Average share active, by age", curves, chart, layout)
  if curves.size > 1 {
    parts.push(
      draw.text(padding, chart.y + 86, "quiet", "* without small cohorts or passing changes,")
    )
    parts.push(draw.text(padding, chart.y + 100, "quiet", "and with unusual weeks evened out"))
  }

  parts
}

pub fn draw_segments(segments: [Segment], column: Str, layout: Layout, top: Int) -> List<Html> {
  chart = Area { ..layout.grid(), y: top + 36, height: segment_chart_height }
  curves = List.filled_by(segments.size, at => {
    shares = segments[at].report.triangle.averages()
    label = names.shortened(segments[at].name, label_ems)
    Curve { class: "segment{at + 1}", label, needs_dots: shares.size == 1, shares }
  })

  title = "Average share active, by {names.shortened(column, label_ems / 2)}"
  var parts = draw_curves(title, curves, chart, layout)
  for age in 1..layout.columns {
    if not layout.has_heading(age) { continue }
    x = layout.cell(0, age).center().x
    parts.push(draw.text(x, chart.bottom() + 14, "quiet middle", "W{age}"))
  }

  parts + [segment_style]
}

pub fn draw_cohorts(report: Report, layout: Layout) -> List<Html> {
  // No dot is level with a cohort that's below the minimum size.
  claim before draw.dot(center, _, _) {
    any row in 0..report.triangle.cohorts.size {
      report.may_single_out(row) and center.y == layout.cell(row, 1).center().y
    }
  }

  ratios = report.patterns.cohorts.filter_map(effect => effect.to_typical)
  if ratios.is_empty() { return [] }
  axis = change_axis(ratios, padding + 12, padding + cohort_chart_width)
  grid = layout.grid()
  var parts: List<Html> = [
    draw.text(padding, grid.y - 52, "strong", "Cohort effect"),
    draw.text(padding, grid.y - 37, "quiet", "against the median cohort"),
  ]
  for tick in [axis.low, 0, axis.high] {
    x = axis.at(F64(tick))
    parts.push(
      draw.line(
        [Point { x, y: grid.y - 4 }, Point { x, y: grid.bottom() }],
        if tick == 0 { "zero" } else { "rule" },
      )
    )
    if tick != 0 {
      parts.push(draw.text(x, grid.y - 14, "quiet middle", signed(tick)))
    }
  }

  var points = List<Point>(), markers = List<Html>()
  for effect in report.patterns.cohorts {
    ratio = effect.to_typical else continue
    point = Point { x: axis.at(change(ratio)), y: layout.cell(effect.row, 1).center().y }
    points.push(point)
    markers.push(marker(point, :cohort, effect.flag))
  }

  parts + [draw.line(points, "curve effect")] + markers
}

// Each week is drawn under the cell at which its diagonal meets the top row.
pub fn draw_weeks(report: Report, layout: Layout, top: Int) -> List<Html> {
  ratios = report.patterns.weeks.filter_map(effect => effect.ratio)
  if ratios.is_empty() { return [] }
  chart = Area { ..layout.grid(), y: top + 28, height: week_chart_height }
  axis = change_axis(ratios, chart.bottom(), chart.y)
  var parts: List<Html> = [
    draw.text(padding, chart.y, "strong", "Calendar week effect"),
    draw.text(padding, chart.y + 15, "quiet", "against an ordinary week, across cohorts"),
  ]
  for tick in [axis.low, 0, axis.high] {
    parts.append(
      rule(chart, axis.at(F64(tick)), tick == 0, if tick == 0 { "" } else { signed(tick) })
    )
  }

  var points = List<Point>(), markers = List<Html>()
  for at, effect in report.patterns.weeks {
    x = layout.cell(0, at + 1).center().x
    if at % least_date_spacing.ceil_div(layout.cell_width) == 0 {
      parts.push(draw.text(x, chart.bottom() + 16, "quiet middle", "{weeks.monday(effect.week)}"))
    }

    ratio = effect.ratio else continue
    point = Point { x, y: axis.at(change(ratio)) }
    points.push(point)
    markers.push(marker(point, :week, effect.flag))
  }

  parts + [draw.line(points, "curve effect")] + markers
}

expect change_axis([0.4, 1e30], 0, 100) == Axis { low: -75, high: 200, start: 0, end: 100 }
