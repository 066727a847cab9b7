// A report on each segment of a log, and what's said about them all.
import ./activity { Activity }
import ./findings { Verdict }
import ./like_for_like { Pair }
import ./mix { Shift }
import ./report { Report }
import ./segments
import ./weeks { Week }

pub data Segment { name: Text, report: Report }

pub data Breakdown {
  column: Text,
  segments: List<Segment>,
  shift: Shift? = none,      // From the headline's older half to its newer, if it's large.
  verdict: Verdict? = none,  // Like for like.
  not_compared: List<Text> = [],
}

fn mix_of(parts: [Segment], signups: [Week]) -> List<Int> {
  parts.map(segment => segment.report.triangle.users_in(signups))
}

pub fn build(activity: Activity, whole: Report, take column: Text) -> Breakdown {
  groups = segments.split(activity, whole.since, whole.triangle.current)
  parts = groups.map(group => Segment { name: group.name, report: whole.narrowed_to(group.users) })
  headline = whole.patterns.trend else return Breakdown { column, segments: parts }
  halves = headline.halves
  shift = mix.largest_rise(mix_of(parts, halves.older), mix_of(parts, halves.newer))
  var pairs = List<Pair>(), not_compared = List<Text>()
  for segment in parts {
    own = segment.report
    basis = own.patterns.basis.within(whole.patterns.basis)
    match like_for_like.pair(own.triangle, basis, halves, whole.min_size) {
      some(pair) => pairs.push(pair)
      none => not_compared.push(segment.name)
    }
  }

  Breakdown {
    column,
    segments: parts,
    shift: if shift.is_large() { shift } else { none },
    verdict: if pairs.is_empty() {
      none
    } else {
      findings.verdict(like_for_like.compare(headline, pairs))
    },
    not_compared,
  }
}

pub fn Breakdown.lead(self) -> Text? { "Like for like: {(try @verdict).sentences()}" }

fn own_lines(report: Report) -> List<Text> {
  [findings.verdict(report.patterns.trend).sentences()]
    + findings.list(report).map(finding => finding.sentence())
    + findings.too_early_notes(report)
}

// What's said after the lead. Each name is as `show` puts it.
pub fn Breakdown.lines(self, show: fn(Str) -> Text) -> List<Text> {
  var lines = List<Text>()
  if @shift is some(shift) {
    name = show(@segments[shift.segment].name)
    lines.push(
      "Mix: {name} went from {shift.before.percent()} to {shift.after.percent()} of users."
    )
  }

  if not @not_compared.is_empty() {
    lines.push("Not compared: {@not_compared.map(name => show(name)).join(", ")}.")
  }

  for segment in @segments {
    for line in own_lines(segment.report) { lines.push("{show(segment.name)}: {line}") }
  }

  lines
}
