// A helper for tests that draw a table for each segment. It's far quicker than making their log.
import ./like_for_like
import ./patterns { Patterns }
import ./segments { Kind, Pooled }
import ./strata { Stratum }
import ./trend { Trend }
import ./triangle { Triangle }

// The tables all have the same rows.
fn added_up(tables: [Triangle]) -> Triangle {
  var total = copy tables[0]
  for other in tables[1..] {
    for row, edit cohort in total.cohorts {
      cohort.size += other.cohorts[row].size
      for at, active in other.cohorts[row].finished { cohort.finished[at] += active }
    }
  }

  total
}

// A week without sign-ups has no row.
fn as_pooled(counts: Triangle) -> Pooled {
  cohorts = counts.cohorts.filter(cohort => cohort.size > 0)
  Pooled { name: "", counts: Triangle { ..counts, cohorts } }
}

// What's found in all these segments together, and the headline like for like.
pub fn judged(listed: [Triangle], pool: [Triangle] = []) -> (Patterns, Trend?) {
  whole = patterns.find(added_up(listed + pool), 30)
  headline = whole.trend else panic("there's a headline")
  var tables = listed.map(counts => (Kind.listed, copy counts))
  if not pool.is_empty() { tables.push((:pool(pool.map(as_pooled)), added_up(pool))) }
  all = tables.map(
    ((kind, counts)) => Stratum("", kind, counts, patterns.find(counts, 30).basis, whole.basis)
  )
  fair = like_for_like.line_up(all, whole.basis, headline.halves, 30).compare(headline)
  (whole, fair)
}
