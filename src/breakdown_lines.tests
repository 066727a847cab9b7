// Helpers for tests that plant a table for each segment, and read the lines that --by adds.
import ./activity { Activity }
import ./breakdown
import ./names
import ./picture
import ./planted { Exact, staged }
import ./report { Settings }
import ./text_table

// What --by adds to the text.
pub fn added_for(segments: [(Str, Exact)], column: Str = "channel") -> Text {
  log = planted.split_log_of(segments)
  whole = report.build(log, Settings { as_of: log.cutoff })
  printed = text_table.render(whole, breakdown.build(log, whole, column))
  expect printed.starts_with(text_table.render(whole))
  printed[text_table.render(whole).size + 1..]
}

pub fn lines_for(segments: [(Str, Exact)], start: Str) -> List<Text> {
  added_for(segments).lines().filter(line => line.starts_with(start)).map(line => "{line}")
}

// The lines that compare the segments, without each one's own.
pub fn compared(segments: [(Str, Exact)]) -> List<Text> {
  starts = ["Like for like: ", "Mix: ", "Not compared: ", "The cohort of "]
  lines_for(segments, "").filter(line => starts.any(start => line.starts_with(start)))
}

pub fn lines_of(log: Activity) -> List<Text> {
  whole = report.build(log, Settings { as_of: log.cutoff })
  split = breakdown.build(log, whole, "channel")
  expect picture.render(whole, split).ends_with("</svg>\n")
  var lines = split.lines(names.printable)
  if split.lead() is some(lead) { lines.push(lead) }
  lines
}

pub const no_difference = "Like for like: No clear difference between newer and older users. Cohorts since 2025-02-10 are as active as older ones at the same age."

// Ten cohorts, with each half's users and share.
pub fn halved(older: (Int, F64), newer: (Int, F64)) -> Exact {
  staged([(5, older.0, older.1), (5, newer.0, newer.1)])
}

// Eight countries that are alike, and are listed if these others are smaller.
pub fn after_eight(listed: Exact, others: [(Str, Exact)]) -> List<(Str, Exact)> {
  "au br ca de es fr gb us".split(' ').map(name => (name, copy listed)) + others
}

pub const steady_country = staged([(10, 20, 0.6)])
pub const small_country = staged([(10, 10, 0.6)])
