// Answers whether newer users stay longer, by comparing the newer half of the cohorts with the
// older half at the same ages. Small cohorts and passing changes are left out. An unusual week
// counts as it would have at an ordinary turnout.
import ./calendar { Calendar }
import ./evidence { Comparison, Direction, Noise }
import ./fit { Cell, Fit }
import ./rows { CohortEffect }
import ./triangle { Cohort, Share, Triangle }
import ./weeks { Week }

// This is one question and not a search, so it takes less evidence than a flag does.
pub const least_verdict_change = 0.03
pub const least_verdict_score = 2.0

// With one cohort in a half, this would be a verdict on that cohort.
const least_cohorts = 4

pub data Trend {
  split: Week,            // The first of the newer cohorts.
  ratio: F64?,            // The newer cohorts' activity over the older ones', if those had any.
  direction: Direction?,  // None if there's no clear difference.
  older: List<Share>,     // Average curves, for ages 1, 2, …
  newer: List<Share>,
  halves: Halves,
}

// The sign-up weeks of the cohorts in each half.
pub data Halves { older: List<Week> = [], newer: List<Week> = [] }

// The active users that a cell would have had at an ordinary turnout. Chance can scale it past
// everyone in its cohort, which no share can be.
pub fn evened_count(active: Int, turnout: F64, size: Int) -> Int {
  (F64(active) / turnout).round().to_int_clamped(0, size)
}

// A cell enters a curve exactly if its week is over, and isn't left out.
spec fn enters(cohort: Cohort, at: Int, calendar: Calendar) -> Bool {
  0 <= at < cohort.finished.size
    and Week.of(cohort.week + at + 1) is some(week)
    and calendar.unusual.get(week) is not some(:left_out)
}

spec fn entered_share(cohort: Cohort, at: Int, calendar: Calendar) -> Share {
  if not enters(cohort, at, calendar) { return Share {} }
  turnout = match calendar.unusual.get(Week(cohort.week + at + 1)) {
    some(:mildly_off(own)) | some(:evened_out(own)) => own
    else => 1.0
  }

  Share { active: evened_count(cohort.finished[at], turnout, cohort.size), users: cohort.size }
}

spec fn is_average_of(curve: [Share], half: [Cohort], calendar: Calendar) -> Bool {
  every at: Size {
    (curve.get(at)?.users else 0) == half.sum(cohort => entered_share(cohort, at, calendar).users)
      and (curve.get(at)?.active else 0)
        == half.sum(cohort => entered_share(cohort, at, calendar).active)
  }
}

fn add_cohort(edit curve: List<Share>, cohort: Cohort, calendar: Calendar) {
  claim every at: Size {
    spec (before, added) = ((old curve).get(at) else Share {}, entered_share(cohort, at, calendar))
    (curve.get(at)?.users else 0) == before.users + added.users
      and (curve.get(at)?.active else 0) == before.active + added.active
  }

  for at, active in cohort.finished {
    week = Week(cohort.week + at + 1)
    if not calendar.is_fitted(week) { continue }
    curve.grow_to(at + 1, Share {})
    curve[at].active += evened_count(active, calendar.turnout(week), cohort.size)
    curve[at].users += cohort.size
  }
}

fn average_curve(half: [Cohort], calendar: Calendar) -> List<Share> {
  claim is_average_of(result, half, calendar)

  var curve = List<Share>()
  for cohort in half { add_cohort(edit curve, cohort, calendar) }
  curve
}

// The mean of something that each cohort has, such as its row effect.
fn mean(half: [List<Cell>], fitted: Fit, value: fn(Int) -> F64) -> F64 {
  half.sum(row => fitted.weight(row) * value(row[0].row)) / half.sum(row => fitted.weight(row))
}

// Each cohort has the weight that it would have had if all its weeks were ordinary.
fn compare(half: [List<Cell>], fitted: Fit, level: F64, noise: Noise) -> Comparison {
  cohorts = half.map(row => {
    scale = fitted.weight(row) / fitted.rows[row[0].row].exposure
    rows.compare_whole(row, fitted, level).scaled(scale)
  })

  evidence.total(cohorts, noise)
}

// How firmly each row and those before it are tied to the later ones, by cells of the same age.
// It's in active users, at this row effect, and a tie counts once for each row that it spans.
fn ties(cells: [Cell], fitted: Fit, level: F64) -> List<F64> {
  var firmness = List.filled(fitted.rows.size, 0.0)
  for _, alike in cells
      .filter(cell => fitted.calendar.is_fitted(cell.week))
      .group_by(cell => cell.age) {
    weights =
      alike.map(cell => (cell.row, fitted.weight([cell]) * fitted.calendar.turnout(cell.week)))
    middle = evidence.ratio(
      weights.sum(((row, weight)) => weight * F64(row)),
      weights.sum(((_, weight)) => weight),
    ) else continue
    for (row, weight) in weights { firmness[row] += level * weight * (middle - F64(row)) }
  }

  for row in 1..firmness.size { firmness[row] += firmness[row - 1] }
  firmness
}

// With only recent visits, a cohort shares ages with just the few next to it. The halves are then
// compared along a chain of cohorts, and the error of each link adds to their ratio's relative
// variance. That's infinite if the chain is broken.
fn chain_error(older: [List<Cell>], newer: [List<Cell>], firmness: [F64], fitted: Fit) -> F64 {
  var parts = List.filled(firmness.size, 0.0)
  for (half, sign) in [(older, 1.0), (newer, -1.0)] {
    total = half.sum(row => fitted.weight(row))
    for row in half { parts[row[0].row] = sign * fitted.weight(row) / total }
  }

  var load = 0.0, error = 0.0
  for row in older[0][0].row..newer[newer.size - 1][0].row {
    load += parts[row]
    error += evidence.ratio(load * load, firmness[row]) else F64.infinity()
  }

  error
}

// The newer half's activity, beside what it would have had at the older half's level.
data HalvesGap {
  plain: Comparison,    // As if the age curve were known.
  chained: Comparison,  // With the error of comparing cohorts through one another.
}

fn compare_halves(counts: Triangle, cells: [Cell], fitted: Fit, counted: [Int]) -> HalvesGap? {
  by_row = cells.group_by(cell => cell.row)
  older = counted[..counted.size / 2].map(row => by_row[row])
  newer = counted[counted.size / 2..].map(row => by_row[row])
  level = mean(older, fitted, row => fitted.rows[row].factor)
  weeks_apart = mean(newer, fitted, row => F64(counts.cohorts[row].week))
    - mean(older, fitted, row => F64(counts.cohorts[row].week))
  slump_error = fitted.calendar.drift_doubt * weeks_apart.powi(2)
  baseline = try compare(older, fitted, level, Noise {}).relative_variance() + slump_error
  plain = compare(newer, fitted, level, Noise { baseline })
  error = chain_error(older, newer, ties(cells, fitted, level), fitted) + slump_error
  HalvesGap { plain, chained: Comparison { ..plain, variance: error * plain.expected.powi(2) } }
}

// A gap has to be clear along the chain too, or else at the ages that both halves were seen at.
fn HalvesGap.direction(self, at_shared_ages: Comparison) -> Direction? {
  side = try @plain.direction(least_verdict_change, least_verdict_score)
  is_borne_out = [@chained, at_shared_ages].any(
    other => other.direction(least_verdict_change, least_verdict_score) == side
  )
  if is_borne_out { side } else { none }
}

// One curve's active users, beside what it would have had at the other's shares.
fn compare_curves(curve: [Share], other: [Share]) -> Comparison {
  var ages = List<Comparison>()
  for at, share in curve {
    yardstick = other.get(at) else break
    expected = F64(share.users) * (yardstick.fraction() else continue)
    variance = expected * (1.0 + F64(share.users) / F64(yardstick.users))
    ages.push(Comparison { observed: F64(share.active), expected, variance })
  }

  evidence.total(ages, Noise { has_same_users: true })
}

// In an erratic log, a lasting change may have only passing cohorts before it. They count even
// so, since there's nothing else to compare it with.
pub fn counted_rows(cohorts: [CohortEffect]) -> List<Int> {
  // Only cohorts that were judged count, and all of them do unless they're passing.
  claim every row in result { cohorts.any(effect => effect.row == row) }
  claim every effect in cohorts { effect.standing is :passing or result.has(effect.row) }

  first = cohorts.first_where(effect => effect.standing is not :passing)
  counts_all = first is some(effect) and effect.standing is :lasting
  cohorts.filter(effect => counts_all or effect.standing is not :passing).map(effect => effect.row)
}

// This is none if there are too few cohorts, or nobody in them came back.
pub fn find(counts: Triangle, cells: [Cell], fitted: Fit, cohorts: [CohortEffect]) -> Trend? {
  spec chosen = counted_rows(cohorts).map(row => counts.cohorts[row])
  claim if result is some(trend) {
    trend.split == chosen[chosen.size / 2].week
      and trend.halves.older == chosen[..chosen.size / 2].map(cohort => cohort.week)
      and trend.halves.newer == chosen[chosen.size / 2..].map(cohort => cohort.week)
      and is_average_of(trend.older, chosen[..chosen.size / 2], fitted.calendar)
      and is_average_of(trend.newer, chosen[chosen.size / 2..], fitted.calendar)
  }

  counted = counted_rows(cohorts)
  if counted.size < least_cohorts { return none }

  middle = counted.size / 2
  members = counted.map(row => counts.cohorts[row])
  split = members[middle].week
  older = average_curve(members[..middle], fitted.calendar)
  newer = average_curve(members[middle..], fitted.calendar)
  halves = Halves {
    older: members[..middle].map(cohort => cohort.week),
    newer: members[middle..].map(cohort => cohort.week),
  }

  // There's no level to measure the newer half against, so the older is measured against it.
  shortfall = compare_curves(older, newer)
  if shortfall.ratio() == 0.0 {
    is_clear = shortfall.direction(least_verdict_change, least_verdict_score) is not none
    return Trend {
      split,
      ratio: none,
      direction: if is_clear { :high } else { none },
      older,
      newer,
      halves,
    }
  }

  gap = try compare_halves(counts, cells, fitted, counted)
  Trend {
    split,
    ratio: try gap.plain.ratio(),
    direction: gap.direction(at_shared_ages: compare_curves(newer, older)),
    older,
    newer,
    halves,
  }
}
