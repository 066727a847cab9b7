// Helpers for tests that draw a table, cohort by cohort.
import ./sample
import ./triangle { Cohort, Triangle }
import ./weeks

// Sizes lie on both sides of the minimum.
pub type Headcount = absent | one | small | enough | large

// Each test says how large a cohort it can afford. One that needs every week to have a row gives
// another size for `absent` too.
pub fn Headcount.users(self, large: Int, absent: Int = 0) -> Int {
  match self {
    :absent => absent
    :one => 1
    :small => 29
    :enough => 30
    :large => large
  }
}

// Shares include none and all.
pub type Quarters = Int where 0 <= it <= 4
pub type Sixths = Int where 0 <= it <= 6

// A cohort's size, and its active users at ages 1, 2, …
pub data Counts { size: Int, active: List<Int> }

// At each age, so many parts of the cohort are active, out of this many.
pub fn counts(size: Int, parts: [Int], out_of: Int) -> Counts {
  Counts { size, active: parts.map(part => size * part / out_of) }
}

// A cohort for each week from the sample's first, unless it has no users. The first has this many
// finished weeks, and a cohort's next count, if it has one, is its unfinished week's. The weeks are
// numbered as in a plan, and one may be silent.
pub fn table(rows: [Counts], finished_weeks: Int, silent: Int? = none) -> Triangle {
  first = weeks.week_of(sample.start)
  var cohorts = List<Cohort>()
  for row, Counts { size, active } in rows {
    if size == 0 { continue }
    ages = finished_weeks - row
    finished = List.filled_by(ages, at => if silent == row + at + 1 { 0 } else { active[at] })
    cohorts.push(Cohort { week: first + row, size, finished, so_far: active.get(ages) else 0 })
  }

  Triangle { current: first + finished_weeks + 1, cohorts }
}
