// The report as plain text.
import unicode
import ./breakdown { Breakdown }
import ./findings
import ./names
import ./ranking { Age }
import ./report { Report }
import ./triangle { Cohort, Triangle }
import ./weeks

// Slashes stand for the picture's hatching.
fn hatched(text: Str) -> Text { "/{text}/" }

fn cohort_row(cohort: Cohort, is_small: Bool) -> List<Text> {
  mark = if is_small { "*" } else { "" }
  size = cohort.size.with_commas()
  var row: List<Text> = ["{weeks.monday(cohort.week)}{mark}"]
  row.push(if cohort.so_far is none { hatched(size) } else { size })
  for active in cohort.finished { row.push(cohort.share(active).percent()) }
  if cohort.so_far is some(active) { row.push(hatched(cohort.share(active).percent())) }
  row
}

// The first row is the header, which is the longest.
fn aligned(rows: [List<Text>]) -> Text {
  var alignments = List.filled(rows[0].size, unicode.Align.right)
  alignments[0] = :left
  unicode.format_table(rows, alignments)
}

fn segment_table(breakdown: Breakdown, whole: Triangle) -> Text {
  var header: List<Text> = [names.printable(breakdown.column), "Users"]
  for age in 1..whole.oldest_age() { header.push("W{age}") }

  var rows: List<List<Text>> = [header]
  for segment in breakdown.segments {
    counts = segment.report.triangle
    labels: List<Text> = [names.printable(segment.name), counts.users().with_commas()]
    rows.push(labels + counts.averages().map(share => share.percent()))
  }

  aligned(rows)
}

pub fn render(report: Report, breakdown: Breakdown? = none, rank: Age? = none) -> Text {
  counts = report.triangle
  var header: List<Text> = ["Cohort", "Users"], averages: List<Text> = ["Average", ""]
  for age in 1..=counts.oldest_age() {
    header.push("W{age}")
    if age < counts.oldest_age() { averages.push(counts.average(age).percent()) }
  }

  var rows: List<List<Text>> = [header]
  for cohort in counts.cohorts { rows.push(cohort_row(cohort, report.is_small(cohort))) }
  if counts.oldest_age() > 1 { rows.push(averages) }

  var text =
    "Share of each cohort active in each later week, {report.dateline(names.printable)}\n\n"
  text.add(aligned(rows))
  text.add("\n/…/ unfinished week, left out of averages\n")
  if counts.cohorts.any(cohort => report.is_small(cohort)) {
    text.add("*   fewer than {report.min_size.with_commas()} users, so not judged\n")
  }

  verdict = findings.verdict(report.patterns.trend)
  text.add("\n{verdict.sentences()}\n")
  found = findings.list(report)
  for finding in found { text.add("{finding.sentence()}\n") }
  if found.is_empty() { text.add("{findings.nothing_found}\n") }
  for sentence in findings.notes(report, rank) { text.add("{sentence}\n") }
  if breakdown is some(split) {
    text.add("\n{segment_table(split, counts)}\n")
    if split.lead() is some(lead) { text.add("{lead}\n") }
    for line in split.lines(names.printable) { text.add("{line}\n") }
  }

  text
}
