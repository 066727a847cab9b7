// The report as an SVG picture.
import markup
import ./draw
import ./findings
import ./grid
import ./key
import ./layout { Layout, padding }
import ./margins
import ./names
import ./outlines
import ./report { Report }
import ./shades { Scale }

pub fn render(report: Report) -> Text {
  places = Layout(report.triangle)
  scale = Scale(report)
  verdict = findings.verdict(report.patterns.trend)
  users = report.triangle.users().with_noun("user", "users")
  subject = "Weekly retention of {users}, {report.dateline(names.printable)}"
  var parts: List<Html> = [
    draw.text(padding, 32, "quiet", subject),
    draw.text(padding, 58, "headline", verdict.answer),
    draw.text(padding, 86, "lead", verdict.reason),
  ]
  parts.append(grid.draw_grid(report, places, scale))
  parts.append(outlines.draw_outlines(report, places))
  parts.append(margins.draw_ages(report, places))
  parts.append(margins.draw_cohorts(report, places))

  var bottom = places.grid().bottom() + 8
  calendar = margins.draw_weeks(report, places, bottom)
  if not calendar.is_empty() { bottom += margins.week_margin }
  parts.append(calendar)

  found = findings.list(report)
  if key.corner(report, places, found) is some(corner) {
    parts.append(key.draw_key(report, found, scale, corner.x, corner.y))
  } else {
    parts.append(key.draw_key(report, found, scale, places.grid().x, bottom + 16))
    bottom += 16 + key.height(found)
  }

  for sentence in findings.notes(report) {
    bottom += 18
    parts.push(draw.text(padding, bottom, "quiet", sentence))
  }

  draw.document(places.grid().right() + padding, bottom + padding, subject, parts)
}
