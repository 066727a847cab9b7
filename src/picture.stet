// The report as an SVG picture.
import markup
import ./breakdown { Breakdown }
import ./draw
import ./findings
import ./grid
import ./key
import ./layout { Layout, padding }
import ./margins
import ./names
import ./outlines
import ./ranking { Age }
import ./report { Report }
import ./shades { Scale }

// These are as in style.svg.
const text_size = 12
const lead_size = 14

// A longer name is shortened, and a tooltip has it whole.
fn in_line(name: Str) -> Text { names.shortened(name, ems: 30) }

pub fn render(report: Report, breakdown: Breakdown? = none, rank: Age? = none) -> Text {
  places = Layout(report.triangle)
  scale = Scale(report)
  verdict = findings.verdict(report.patterns.trend)
  users = report.triangle.users().with_noun("user", "users")
  subject = "Weekly retention of {users}"
  var parts: List<Html> = [
    draw.text(padding, 32, "quiet", "{subject}, {report.dateline(in_line)}"),
    draw.text(padding, 58, "headline", verdict.answer),
    draw.text(padding, 86, "lead", verdict.reason),
  ]
  var right = places.grid().right()
  if breakdown?.lead() is some(lead) {
    parts.push(draw.text(padding, 105, "lead", lead))
    right = max(right, padding + names.width(lead, lead_size))
  }

  parts.append(grid.draw_grid(report, places, scale))
  parts.append(outlines.draw_outlines(report, places))
  parts.append(margins.draw_ages(report, places))
  parts.append(margins.draw_cohorts(report, places))

  var bottom = places.grid().bottom() + 8
  calendar = margins.draw_weeks(report, places, bottom)
  if not calendar.is_empty() { bottom += margins.week_margin }
  parts.append(calendar)

  found = findings.list(report)
  if key.corner(report, places, found) is some(corner) {
    parts.append(key.draw_key(report, found, scale, corner.x, corner.y))
  } else {
    parts.append(key.draw_key(report, found, scale, places.grid().x, bottom + 16))
    bottom += 16 + key.height(found)
  }

  for sentence in findings.notes(report, rank) {
    bottom += 18
    parts.push(draw.text(padding, bottom, "quiet", sentence))
  }

  if breakdown is some(split) {
    parts.append(margins.draw_segments(split.segments, split.column, places, bottom))
    bottom += margins.segment_margin
    tooltips = split.lines(names.printable)
    for at, line in split.lines(in_line) {
      bottom += 18
      parts.push(draw.group("line", tooltips[at], [draw.text(padding, bottom, "dark", line)]))
      right = max(right, padding + names.width(line, text_size))
    }
  }

  title = "{subject}, {report.dateline(names.printable)}"
  draw.document(right + padding, bottom + padding, title, parts)
}
