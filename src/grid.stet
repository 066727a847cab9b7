// Draws the table itself: its labels, its shaded cells and its averages.
import markup
import ./draw { Area }
import ./layout { Layout, average_row, heading_row }
import ./report { Report }
import ./shades { Scale }
import ./triangle { Cohort, Share }
import ./weeks

fn cell_group(
  layout: Layout,
  area: Area,
  class: Str,
  place: Str,
  share: Share,
  fill: Html,
  ink: Str,
) -> Html {
  var parts: List<Html> = [fill]
  if not layout.is_compact() {
    parts.push(draw.text(area.center().x, area.center().y, "middle {ink}", share.percent()))
  }

  counts = "{share.active.with_commas()} of {share.users.with_commas()}"
  draw.group(class, "{place}: {counts} ({share.percent()})", parts)
}

fn shaded(layout: Layout, area: Area, class: Str, place: Str, share: Share, scale: Scale) -> Html {
  depth = scale.depth(share.fraction() else panic("a finished cell has users"))
  ink = if shades.needs_light_text(depth) { "light" } else { "dark" }
  fill = draw.swatch(area.inset(1), shades.color(depth))
  cell_group(layout, area, class, place, share, fill, ink)
}

fn labels(layout: Layout, row: Int, class: Str, date: Str, size: Str) -> List<Html> {
  left = layout.date_cell(row)
  right = layout.size_cell(row)
  [
    draw.text(left.x + 6, left.center().y, class, date),
    draw.text(right.right() - 6, right.center().y, "end {class}", size),
  ]
}

fn cohort_row(layout: Layout, row: Int, cohort: Cohort, is_small: Bool, scale: Scale) -> Html {
  date = "{weeks.monday(cohort.week)}"
  var parts = List<Html>()
  if cohort.so_far is none {
    parts.push(draw.rect(layout.size_cell(row).inset(1), "hatched"))
  }

  parts.append(labels(layout, row, "dark", date, cohort.size.with_commas()))
  for at, active in cohort.finished {
    place = "{date}, W{at + 1}"
    parts.push(shaded(layout, layout.cell(row, at + 1), "cell", place, cohort.share(active), scale))
  }

  if cohort.so_far is some(active) {
    age = cohort.finished.size + 1
    area = layout.cell(row, age)
    place = "{date}, W{age} so far"
    fill = draw.rect(area.inset(1), "hatched")
    parts.push(cell_group(layout, area, "unfinished", place, cohort.share(active), fill, "quiet"))
  }

  draw.group(if is_small { "row small" } else { "row" }, "Cohort of {date}", parts)
}

pub fn draw_grid(report: Report, layout: Layout, scale: Scale) -> List<Html> {
  var parts = labels(layout, heading_row, "quiet", "Sign-up week", "Users")
  parts.append(labels(layout, average_row, "strong", "Average", ""))
  for age in 1..=layout.columns {
    if layout.has_heading(age) {
      middle = layout.cell(heading_row, age).center()
      parts.push(draw.text(middle.x, middle.y, "quiet middle", "W{age}"))
    }

    // No cohort has finished the last column.
    if age < layout.columns {
      area = layout.cell(average_row, age)
      average = report.triangle.average(age)
      parts.push(shaded(layout, area, "average", "Average, W{age}", average, scale))
    }
  }

  for row, cohort in report.triangle.cohorts {
    parts.push(cohort_row(layout, row, cohort, report.is_small(cohort), scale))
  }

  parts
}
