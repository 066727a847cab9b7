// A report on each segment of a log, and what's said about them all.
import ./activity { Activity }
import ./findings { Verdict }
import ./like_for_like { NotCompared }
import ./mix { Shift }
import ./own_mix { Explained }
import ./report { Report }
import ./segments { Kind }
import ./strata { Stratum }
import ./trend { Trend }
import ./triangle { cell_is_counted }
import ./weeks { Week }

// A listed segment, or the pool.
pub data Segment { name: Text, report: Report, kind: Kind }

pub data Breakdown {
  column: Text,
  segments: List<Segment>,
  halves: HalvesCompared?,  // None if there's no headline.
  explained: List<Explained>,
}

// What's said of the segments in the headline's halves.
pub data HalvesCompared {
  shift: Shift?,      // From the older half to the newer, if it's large.
  verdict: Verdict?,  // Like for like.
  not_compared: NotCompared,
}

fn compare_halves(whole: Report, headline: Trend, all: [Stratum]) -> HalvesCompared {
  // There's a verdict unless every segment is counted as not compared.
  claim if result.verdict is none { result.not_compared.count() == strata.count_segments(all) }

  shift = strata.largest_rise(all, headline.halves.older, headline.halves.newer)
  lineup = like_for_like.line_up(all, whole.patterns.basis, headline.halves, whole.min_size)
  HalvesCompared {
    shift: if shift.is_large() { shift } else { none },
    verdict: if lineup.is_empty() { none } else { findings.verdict(lineup.compare(headline)) },
    not_compared: lineup.not_compared,
  }
}

// In every cell of the table, and in each cohort's size, the segments' counts add up to the
// whole's.
spec fn add_up(all: [Segment], whole: Report) -> Bool {
  every signup: Week, visit: Week {
    if whole.since <= signup <= visit <= whole.triangle.current {
      all.sum(segment => segment.report.triangle.count_at(signup, visit))
        == whole.triangle.count_at(signup, visit)
    }
  }
}

fn report_on_each(activity: Activity, whole: Report) -> List<Segment> {
  proved require whole.triangle.is_table_of(activity.users.values(), whole.since)
  claim add_up(result, whole)
  claim every segment in result {
    segment.report.as_of == whole.as_of and segment.report.min_size == whole.min_size
  }

  groups = segments.split(activity, whole.since, whole.triangle.current)
  all = groups.map(group => Segment {
    name: group.name,
    report: whole.narrowed_to(group.users()),
    kind: group.kind(whole.triangle.current),
  })

  prove every signup: Week, visit: Week {
    if whole.since <= signup <= visit <= whole.triangle.current {
      all.sum(segment => segment.report.triangle.count_at(signup, visit))
        == whole.triangle.count_at(signup, visit)
    }
  } by {
    if whole.since <= signup <= visit <= whole.triangle.current {
      cell_is_counted(whole.triangle, activity.users.values(), whole.since, signup, visit)
      prove every at in 0..all.size {
        all[at].report.triangle.count_at(signup, visit) == groups[at].in_cell(signup, visit)
      }
    }
  }

  all
}

pub fn build(activity: Activity, whole: Report, take column: Text) -> Breakdown {
  proved require whole.triangle.is_table_of(activity.users.values(), whole.since)
  claim add_up(result.segments, whole)
  claim every segment in result.segments {
    segment.report.as_of == whole.as_of and segment.report.min_size == whole.min_size
  }

  reported = report_on_each(activity, whole)
  all = reported.map(segment => {
    own = segment.report
    Stratum(segment.name, segment.kind, own.triangle, own.patterns.basis, whole.patterns.basis)
  })

  halves = whole.patterns.trend.map(headline => compare_halves(whole, headline, all))
  explained = own_mix.explain(whole, all)
  Breakdown { column, segments: reported, halves, explained }
}

pub fn Breakdown.lead(self) -> Text? { "Like for like: {(try @halves?.verdict).sentences()}" }

fn own_lines(report: Report) -> List<Text> {
  [findings.verdict(report.patterns.trend).sentences()]
    + findings.list(report).map(finding => finding.sentence())
    + findings.too_early_notes(report)
}

fn HalvesCompared.lines(self, show: fn(Str) -> Text) -> List<Text> {
  var lines = List<Text>()
  if @shift is some(shift) {
    name = show(shift.segment)
    lines.push(
      "Mix: {name} went from {shift.before.percent()} to {shift.after.percent()} of users."
    )
  }

  var missing = @not_compared.listed.map(name => show(name))
  if @not_compared.pooled > 0 {
    missing.push(@not_compared.pooled.with_noun("pooled segment", "pooled segments"))
  }

  if not missing.is_empty() { lines.push("Not compared: {missing.join(", ")}.") }
  lines
}

// What's said after the lead. Each name is as `show` puts it.
pub fn Breakdown.lines(self, show: fn(Str) -> Text) -> List<Text> {
  var lines = @halves?.lines(show) else []
  for cohort in @explained {
    Shift { segment, before, after } = cohort.shift
    lines.push(
      "The cohort of {weeks.monday(cohort.week)} is ordinary for its mix: {after.percent()} {show(segment)}, against {before.percent()} in the others."
    )
  }

  for segment in @segments {
    for line in own_lines(segment.report) { lines.push("{show(segment.name)}: {line}") }
  }

  lines
}
