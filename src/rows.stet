// Finds the cohorts that did unusually well or badly. A week that's set aside can't get one
// flagged.
part runs

import math { pi }
import ./evidence { Comparison, Direction, Noise, least_change, least_score, median }
import ./fit { Cell, Fit }
import ./triangle { Triangle }

// A cohort is compared with the median of this many around it, itself included. A median follows a
// trend or a lasting step, so neither makes a cohort unusual. Cohorts in a run are skipped.
const neighborhood = 9
const least_neighborhood = 3

// A run is already clear as a whole, so each of its cohorts takes less evidence.
const least_score_in_run = 2.0

// A drift is only roughly known, so a cohort that's off its neighbors needn't be as far off that.
const least_change_from_drift = 0.1

// The median of cohorts with fewer active users than this is too coarse, and is often 0.
pub const least_active_for_median = 5.0

const same_users = Noise { has_same_users: true }

// Whether a cohort is unusual, going by all its weeks. If so, it's at the level that the log began
// with, or part of a change that has passed or lasted.
pub type Standing = usual | original | passing | lasting

pub data CohortEffect {
  row: Int,
  to_typical: F64?,  // Its row effect over the median cohort's.
  to_neighbors: F64?,
  neighbors: List<Int>,  // The rows that it's compared with, besides its own.
  flag: Direction?,
  standing: Standing,
  too_early: TooEarly?,
}

// A cohort has just one week to go by, is clearly off in it, and shares that with no other cohort.
pub data TooEarly {
  to_neighbors: F64,
  is_told: Bool,  // It's the cohort's one finished week, and the week itself can't be to blame.
}

// The rows that may be judged: those that are large enough, and have some week to go by.
fn comparable(counts: Triangle, fitted: Fit, min_size: Int) -> List<Int> {
  claim every row in result {
    0 <= row < counts.cohorts.size and counts.cohorts[row].size >= min_size
  }

  var rows = List<Int>()
  for row, cohort in counts.cohorts {
    has_evidence = fitted.rows.get(row) is some(effect) and effect.exposure > 0.0
    if cohort.size >= min_size and has_evidence { rows.push(row) }
  }

  rows
}

// Compares a cohort's cells with what they'd be if its row effect were `level`.
fn compare(row: [Cell], fitted: Fit, level: F64) -> List<Comparison> {
  row.filter(cell => fitted.calendar.is_fitted(cell.week)).map(cell => {
    expected = fitted.expected_at(cell, level * fitted.columns[cell.column()].factor)
    Comparison {
      observed: cell.active,
      expected,
      variance: expected * (1.0 - expected / cell.users),
    }
  })
}

pub fn compare_whole(row: [Cell], fitted: Fit, level: F64) -> Comparison {
  evidence.total(compare(row, fitted, level), same_users)
}

// Each cohort's cells by its row, and the fit that they're judged by.
data FittedRows { cells: Map<Int, List<Cell>>, fitted: read Fit }

fn FittedRows.level(self, row: Int) -> F64 { @fitted.rows[row].factor }

fn FittedRows.typical_level(self, rows: [Int]) -> F64 {
  median(rows.map(row => @level(row))) else panic("there's a row to compare")
}

fn neighbors(rows: [Int], at: Int) -> [Int] {
  start = max(min(at - neighborhood / 2, rows.size - neighborhood), 0)
  rows[start..].first_items(neighborhood)
}

fn is_nearer(value: F64, this: F64, other: F64) -> Bool {
  (value - this).abs() < (value - other).abs()
}

// The median row effect of some cohorts, and the relative variance of that estimate.
data Yardstick { level: F64, error: F64 }

fn FittedRows.yardstick(self, peers: [Int]) -> Yardstick {
  level = @typical_level(peers)

  // The variance of a median is about π/2 times that of a mean.
  errors = peers.filter_map(peer => compare_whole(@cells[peer], @fitted, level).relative_variance())
  Yardstick { level, error: pi / 2.0 * (median(errors) else 0.0) / F64(peers.size) }
}

// The steady change in row effect from one row to the next. It's taken over spans long enough to
// even out chance, and short enough that few of them cross a lasting step.
fn FittedRows.drift_per_row(self, rows: [Int]) -> F64 {
  span = max(rows.size / 6, 1)
  slopes = List.filled_by(max(rows.size - span, 0), at => {
    (early, late) = (rows[at], rows[at + span])
    (@level(late) - @level(early)) / F64(late - early)
  })

  median(slopes) else 0.0
}

// At either end of the log, and across a run, the peers' median lags behind a steady drift.
fn FittedRows.is_off_drift(self, row: Int, direction: Direction, peers: [Int], slope: F64) -> Bool {
  drifted = median(peers.map(peer => @level(peer) + slope * F64(row - peer)))
    else panic("a cohort is among its own peers")
  direction.is_off(@level(row), drifted, least_change_from_drift)
}

// An unusual week may hit cohorts unevenly, so one that has seen no other can't end a change.
fn FittedRows.may_end_change(self, row: Int) -> Bool {
  @cells[row].any(cell => not @fitted.calendar.is_set_aside(cell.week))
}

// A change has lasted if two or more cohorts share it, and so do all that came after.
fn has_lasted(rows: [Int], at: Int, shares_change: fn(Int) -> Bool) -> Bool {
  if at + 1 < rows.size { return rows[at + 1..].all(row => shares_change(row)) }
  at > 0 and shares_change(rows[at - 1])
}

// If the oldest cohorts differ from all the rest, it's the rest that changed, however many they
// are.
fn standing_of_unusual(rows: [Int], at: Int, shares_change: fn(Int) -> Bool) -> Standing {
  if has_lasted(rows, at, shares_change) { return :lasting }
  if has_lasted(rows.reversed(), rows.size - 1 - at, shares_change) { :original } else { :passing }
}

// How the other cohorts did in a cell's week, over what the fit expects. Their own effects take up
// part of any gap, so it's measured against the part that they leave.
fn FittedRows.others_turnout(self, own: Cell) -> F64 {
  var gap = 0.0, weight = 0.0
  for row, cells in @cells {
    cell = cells.last_where(cell => cell.week == own.week) else continue
    expected = @fitted.expected(cell) * @fitted.calendar.turnout(cell.week)
    if row == own.row or expected <= 0.0 { continue }
    gap += cell.active - expected
    weight += expected * (1.0 - expected / @fitted.rows[row].support)
      * (1.0 - expected / @fitted.columns[cell.column()].support)
  }

  1.0 + (evidence.ratio(gap, weight) else 0.0)
}

// An outage may hit new users hardest, so a bad week is always a possible cause. So is one that
// isn't clearly off in the other cohorts, since a large cohort can show what small ones can't.
fn FittedRows.may_blame_week(self, cell: Cell, own: Comparison) -> Bool {
  if @fitted.calendar.status(cell.week) is :evened_out(turnout) and turnout < 1.0 { return true }
  moved = own.scaled(@others_turnout(cell))
  Comparison { ..moved, observed: own.observed }.clear_direction() != own.clear_direction()
}

fn FittedRows.judge(self, rows: [Int], at: Int, steady: [Int]) -> CohortEffect {
  claim result.row == rows[at]

  row = rows[at]
  own = @level(row)
  is_in_run = not steady.has(row)
  place = steady.partition_point(other => other < row)
  pool = if is_in_run { steady[..place] + [row] + steady[place..] } else { steady.list() }
  peers = neighbors(pool, place)
  Yardstick { level, error } = @yardstick(peers)
  direction: Direction = if own < level { :low } else { :high }

  // In a short log, a cohort's one odd week could pass for the drift that it's measured against.
  has_one_week = @cells[row].count(cell => @fitted.calendar.is_fitted(cell.week)) == 1
  slope = @drift_per_row(steady.filter(other => other != row or not has_one_week))
  may_depart = peers.size >= least_neighborhood and @is_off_drift(row, direction, peers, slope)

  noise = Noise { ..same_users, baseline: error }
  score = if is_in_run { least_score_in_run } else { least_score }

  // It's named by its own ages, against the curve that its peers are on.
  typical =
    peers.min_by(peer => (@level(peer) - level).abs()) else panic("a cohort is among its own peers")
  moved = @fitted.moved_to(@cells[typical][0].curve, @cells[row])
  cells =
    compare(moved.filter(cell => not @fitted.calendar.is_set_aside(cell.week)), @fitted, level)
  is_named = may_depart and evidence.departure(cells, noise, score) == direction
  whole = evidence.total(compare(moved, @fitted, level), noise)
  is_off_once = has_one_week and may_depart and whole.clear_direction() == direction
  is_unusual = is_named
    or is_off_once
    or is_in_run
    or (may_depart and evidence.departure(compare(@cells[row], @fitted, level), noise) == direction)

  var standing = Standing.usual
  if is_unusual {
    // The newest cohorts have too few weeks to be named, so being nearer to this one is enough.
    sharing = rows.filter(other => {
      comparison = evidence.total(compare(@cells[other], @fitted, level), noise)
      is_nearer(@level(other), own, level)
        or (comparison.clear_direction() == direction
          and @is_off_drift(other, direction, peers, slope))
    })

    telling = rows.filter(other => { other <= row or sharing.has(other) or @may_end_change(other) })

    standing = standing_of_unusual(telling, at, other => sharing.has(other))
  }

  var too_early: TooEarly? = none
  if is_off_once and standing is :passing {
    too_early = TooEarly {
      to_neighbors: whole.ratio() else panic("what's off was compared with something"),
      is_told: @cells[row] is [only] and not @may_blame_week(only, whole),
    }
  }

  CohortEffect {
    row,
    to_typical: evidence.ratio(own, @typical_level(rows)),
    to_neighbors: evidence.total(cells, noise).ratio(),
    neighbors: peers.filter(peer => peer != row),
    flag: if is_named { direction } else { none },
    standing,
    too_early,
  }
}

// Compares one segment's cells in a cohort with its cells in the cohorts around it, however small
// they are. This is none if either has no week to go by.
pub fn compare_in_segment(own: [Cell], around: [List<Cell>], fitted: Fit) -> Comparison? {
  peers = around.filter(row => row.any(cell => fitted.calendar.is_fitted(cell.week)))
  factors = peers.map(row => fitted.rows[row[0].row].factor)
  is_thin =
    peers.count(row => row.all(cell => cell.active < least_active_for_median)) * 2 > peers.size
  level = if is_thin { factors.sum() / F64(factors.size) } else { try median(factors) }
  typical = peers[try factors.find_min_by(factor => (factor - level).abs())]
  cells = compare(fitted.moved_to(typical[0].curve, own), fitted, level)
  if cells.is_empty() { none } else { evidence.total(cells, same_users) }
}

// A cohort below the minimum size gets no effect at all, so nothing can be said or drawn about it.
pub fn effects(counts: Triangle, cells: [Cell], fitted: Fit, min_size: Int) -> List<CohortEffect> {
  claim every effect in result {
    0 <= effect.row < counts.cohorts.size and counts.cohorts[effect.row].size >= min_size
  }

  rows = comparable(counts, fitted, min_size)
  all = FittedRows { cells: cells.group_by(cell => cell.row), fitted }
  steady = all.outside_runs(rows)
  List.filled_by(rows.size, at => all.judge(rows, at, steady))
}
