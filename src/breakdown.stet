// A report on each segment of a log, and what's said about them all.
import ./activity { Activity }
import ./findings
import ./report { Report }
import ./segments

pub data Segment { name: Text, report: Report }

pub data Breakdown { column: Text, segments: List<Segment> }

pub fn build(activity: Activity, whole: Report, take column: Text) -> Breakdown {
  groups = segments.split(activity, whole.since, whole.triangle.current)
  parts = groups.map(group => Segment { name: group.name, report: whole.narrowed_to(group.users) })
  Breakdown { column, segments: parts }
}

fn own_lines(report: Report) -> List<Text> {
  [findings.verdict(report.patterns.trend).sentences()]
    + findings.list(report).map(finding => finding.sentence())
    + findings.too_early_notes(report)
}

// Each name is as `show` puts it.
pub fn Breakdown.lines(self, show: fn(Str) -> Text) -> List<Text> {
  var lines = List<Text>()
  for segment in @segments {
    for line in own_lines(segment.report) { lines.push("{show(segment.name)}: {line}") }
  }

  lines
}
