// The panel that lists the findings, and says what the shades and the hatching mean.
import markup
import ./draw { Area }
import ./findings { Finding, Shape }
import ./layout { Layout }
import ./outlines
import ./report { Report }
import ./shades { Scale }

const width = 330
const finding_height = 40
const legend_height = 84
const clearance = 16
const scale_steps = 20

pub fn height(found: [Finding]) -> Int { max(found.size, 1) * finding_height + legend_height }

// The grid's empty corner, if the panel fits there without touching a cell.
pub fn corner(report: Report, layout: Layout, found: [Finding]) -> Area? {
  grid = layout.grid()
  area = Area {
    x: grid.right() - width,
    y: grid.bottom() - height(found),
    width,
    height: height(found),
  }

  if area.y < grid.y { return none }
  for row, cohort in report.triangle.cohorts {
    last = layout.cell(row, report.triangle.current - cohort.week)
    if last.bottom() + clearance > area.y and last.right() + clearance > area.x { return none }
  }

  area
}

// A pattern's shape in miniature.
fn icon(shape: Shape, x: Int, y: Int) -> List<Area> {
  match shape {
    :cohort => [Area { x, y: y + 10, width: 27, height: 9 }]
    :age => [Area { x: x + 9, y: y + 1, width: 9, height: 27 }]
    :week =>
      List.filled_by(3, at => Area { x: x + 9 * at, y: y + 19 - 9 * at, width: 9, height: 9 })
  }
}

fn legend(report: Report, scale: Scale, x: Int, y: Int) -> List<Html> {
  var parts = List<Html>()
  for step in 0..=scale_steps {
    color = shades.color(F64(step) / F64(scale_steps))
    parts.push(draw.swatch(Area { x: x + step * 6, y: y + 6, width: 9, height: 14 }, color))
  }

  parts.push(draw.text(x + 140, y + 13, "quiet", "0% to {scale.top_percent}% of the cohort active"))
  parts.push(draw.rect(Area { x, y: y + 30, width: 27, height: 16 }, "hatched"))
  parts.push(draw.text(x + 40, y + 38, "quiet", "Unfinished week, left out of every average"))
  if report.triangle.cohorts.any(cohort => report.is_small(cohort)) {
    faded = draw.swatch(Area { x, y: y + 54, width: 27, height: 16 }, shades.color(0.7))
    words = "Faded: fewer than {report.min_size.with_commas()} users, so not judged"
    parts.push(draw.group("small", words, [faded, draw.text(x + 40, y + 62, "quiet", words)]))
  }

  parts
}

pub fn draw_key(report: Report, found: [Finding], scale: Scale, x: Int, y: Int) -> List<Html> {
  var parts = List<Html>()
  if found.is_empty() {
    parts.push(draw.text(x, y + 14, "strong", findings.nothing_found))
  }

  for at, finding in found {
    top = y + at * finding_height
    parts.push(
      outlines.outline(finding.shape, finding.flag, "outline", icon(finding.shape, x, top))
    )
    parts.push(draw.text(x + 40, top + 7, "strong", finding.title))
    parts.push(draw.text(x + 40, top + 22, "quiet", finding.detail))
  }

  parts + legend(report, scale, x, y + height(found) - legend_height + 8)
}
