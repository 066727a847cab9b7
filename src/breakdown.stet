// A report on each segment of a log, and what's said about them all.
import ./activity { Activity }
import ./findings { Verdict }
import ./like_for_like { Panel, Part }
import ./mix { Presence, Shift }
import ./patterns { Basis }
import ./report { Report }
import ./segments { Kind }
import ./trend { Halves, Trend }
import ./triangle { Triangle, cell_is_counted }
import ./weeks { Week }

// A listed segment, or the pool.
pub data Segment { name: Text, report: Report, kind: Kind }

pub data Breakdown {
  column: Text,
  segments: List<Segment>,
  shift: Shift? = none,      // From the headline's older half to its newer, if it's large.
  verdict: Verdict? = none,  // Like for like.
  not_compared: List<Text> = [],
  pooled_not_compared: Int = 0,
  explained: List<Explained>,
}

// A weak or strong cohort that's ordinary for its mix, and the shift to it from the other cohorts.
pub data Explained { week: Week, shift: Shift }

fn presence(segment: Str, counts: Triangle, before: [Week], after: [Week]) -> Presence {
  Presence {
    segment,
    size: counts.users() - counts.users_in([counts.current]),
    before: counts.users_in(before),
    after: counts.users_in(after),
  }
}

// The segment, listed or pooled, whose share rose most from some cohorts to others.
fn largest_rise(all: [Segment], before: [Week], after: [Week]) -> Shift {
  mix.largest_rise(all.flat_map(segment => if segment.kind is :pool(pooled) {
    pooled.map(one => presence(one.name, one.counts, before, after))
  } else {
    [presence(segment.name, segment.report.triangle, before, after)]
  }))
}

// Each segment's part in a cohort, unless the cohorts around it lack that segment.
fn Segment.parts_in(self, basis: Basis, cohort: Week, around: [Week]) -> List<Part> {
  if @kind is :pool(pooled) {
    return pooled.filter_map(one => like_for_like.pooled_part(one.counts, basis, cohort, around))
  }

  found = like_for_like.listed_part(@report.triangle, basis, cohort, around) else return []
  [found]
}

// Each segment has a basis.
fn explain(whole: Report, all: [Segment], bases: [Basis]) -> List<Explained> {
  cohorts = whole.triangle.finished_part().cohorts.map(cohort => cohort.week)
  var explained = List<Explained>()
  for effect in whole.patterns.cohorts {
    if effect.flag is none { continue }
    week = cohorts[effect.row]
    ratio = effect.to_neighbors else panic("whatever is flagged was compared with something")
    around = effect.neighbors.map(row => cohorts[row])
    var found = List<Part>()
    for at, segment in all { found.append(segment.parts_in(bases[at], week, around)) }
    if like_for_like.is_ordinary(ratio, found, whole.min_size) {
      others = cohorts.filter(other => other != week)
      explained.push(Explained { week, shift: largest_rise(all, others, [week]) })
    }
  }

  explained
}

// The number of segments, listed or pooled.
spec fn count_all(all: [Segment]) -> Int {
  all.sum(segment => if segment.kind is :pool(pooled) { pooled.size } else { 1 })
}

spec fn Breakdown.count_not_compared(self) -> Int { @not_compared.size + @pooled_not_compared }

// Returns the segments that can be compared, and notes the others.
fn Breakdown.line_up(
  edit self,
  halves: Halves,
  bases: [Basis],
  whole: Basis,
  min_size: Int,
) -> List<Panel> {
  spec before = (old self).count_not_compared()
  claim result.sum(panel => panel.pairs.size) + @count_not_compared()
    == before + count_all(@segments)

  var panels = List<Panel>()
  for at, segment in @segments {
    invariant panels.sum(panel => panel.pairs.size) + @count_not_compared()
      == before + count_all(@segments[..at])

    if segment.kind is :pool(pooled) {
      panel = like_for_like.pooled(pooled, bases[at], whole, halves, min_size)
      @pooled_not_compared += pooled.size - panel.pairs.size
      panels.push(panel)
    } else {
      panel = like_for_like.listed(segment.report.triangle, bases[at], halves, min_size)
      if panel.pairs.is_empty() { @not_compared.push(segment.name) }
      panels.push(panel)
    }
  }

  panels
}

fn Breakdown.compare_halves(
  edit self,
  headline: Trend,
  bases: [Basis],
  whole: Basis,
  min_size: Int,
) {
  // There's a verdict unless every segment is counted as not compared.
  claim if (old self).count_not_compared() == 0 and @verdict is none {
    @count_not_compared() == count_all(@segments)
  }

  halves = headline.halves
  shift = largest_rise(@segments, halves.older, halves.newer)
  if shift.is_large() { @shift = shift }

  panels = @line_up(halves, bases, whole, min_size)
  if panels.any(panel => not panel.pairs.is_empty()) {
    @verdict = findings.verdict(like_for_like.compare(headline, panels))
  }
}

// In every cell of the table, and in each cohort's size, the segments' counts add up to the
// whole's.
spec fn add_up(all: [Segment], whole: Report) -> Bool {
  every signup: Week, visit: Week {
    if whole.since <= signup <= visit <= whole.triangle.current {
      all.sum(segment => segment.report.triangle.count_at(signup, visit))
        == whole.triangle.count_at(signup, visit)
    }
  }
}

fn report_on_each(activity: Activity, whole: Report) -> List<Segment> {
  proved require whole.triangle.is_table_of(activity.users.values(), whole.since)
  claim add_up(result, whole)
  claim every segment in result {
    segment.report.as_of == whole.as_of and segment.report.min_size == whole.min_size
  }

  groups = segments.split(activity, whole.since, whole.triangle.current)
  all = groups.map(group => Segment {
    name: group.name,
    report: whole.narrowed_to(group.users()),
    kind: group.kind(whole.triangle.current),
  })

  prove every signup: Week, visit: Week {
    if whole.since <= signup <= visit <= whole.triangle.current {
      all.sum(segment => segment.report.triangle.count_at(signup, visit))
        == whole.triangle.count_at(signup, visit)
    }
  } by {
    if whole.since <= signup <= visit <= whole.triangle.current {
      cell_is_counted(whole.triangle, activity.users.values(), whole.since, signup, visit)
      prove every at in 0..all.size {
        all[at].report.triangle.count_at(signup, visit) == groups[at].in_cell(signup, visit)
      }
    }
  }

  all
}

pub fn build(activity: Activity, whole: Report, take column: Text) -> Breakdown {
  proved require whole.triangle.is_table_of(activity.users.values(), whole.since)
  claim add_up(result.segments, whole)
  claim every segment in result.segments {
    segment.report.as_of == whole.as_of and segment.report.min_size == whole.min_size
  }

  all = report_on_each(activity, whole)
  bases = all.map(segment => segment.report.patterns.basis.within(whole.patterns.basis))
  var built = Breakdown { column, explained: explain(whole, all, bases), segments: all }
  if whole.patterns.trend is some(headline) {
    built.compare_halves(headline, bases, whole.patterns.basis, whole.min_size)
  }

  built
}

pub fn Breakdown.lead(self) -> Text? { "Like for like: {(try @verdict).sentences()}" }

fn own_lines(report: Report) -> List<Text> {
  [findings.verdict(report.patterns.trend).sentences()]
    + findings.list(report).map(finding => finding.sentence())
    + findings.too_early_notes(report)
}

// What's said after the lead. Each name is as `show` puts it.
pub fn Breakdown.lines(self, show: fn(Str) -> Text) -> List<Text> {
  var lines = List<Text>()
  if @shift is some(shift) {
    name = show(shift.segment)
    lines.push(
      "Mix: {name} went from {shift.before.percent()} to {shift.after.percent()} of users."
    )
  }

  var missing = @not_compared.map(name => show(name))
  if @pooled_not_compared > 0 {
    missing.push(@pooled_not_compared.with_noun("pooled segment", "pooled segments"))
  }

  if not missing.is_empty() { lines.push("Not compared: {missing.join(", ")}.") }

  for cohort in @explained {
    Shift { segment, before, after } = cohort.shift
    lines.push(
      "The cohort of {weeks.monday(cohort.week)} is ordinary for its mix: {after.percent()} {show(segment)}, against {before.percent()} in the others."
    )
  }

  for segment in @segments {
    for line in own_lines(segment.report) { lines.push("{show(segment.name)}: {line}") }
  }

  lines
}
