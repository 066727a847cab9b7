// Judges one cohort against the cohorts around it.
part of rows

// A cohort is compared with the median of this many around it, itself included. A median follows a
// trend or a lasting step, so neither makes a cohort unusual. Cohorts in a run are skipped.
const neighborhood = 9
const least_neighborhood = 3

// A run is already clear as a whole, so each of its cohorts takes less evidence.
const least_score_in_run = 2.0

// A drift is only roughly known, so a cohort that's off its neighbors needn't be as far off that.
const least_change_from_drift = 0.1

// The cohorts that one is compared with, itself included.
data Peers {
  rows: List<Int>,
  level: F64,    // Their median row effect.
  noise: Noise,  // This includes the error in that level.
  slope: F64,    // The log's steady drift per row.
  curve: Int,    // The curve that the most typical of them is on.
}

fn neighbors(rows: [Int], at: Int) -> [Int] {
  start = max(min(at - neighborhood / 2, rows.size - neighborhood), 0)
  rows[start..].first_items(neighborhood)
}

// The steady change in row effect from one row to the next. It's taken over spans long enough to
// even out chance, and short enough that few of them cross a lasting step.
fn FittedRows.drift_per_row(self, rows: [Int]) -> F64 {
  span = max(rows.size / 6, 1)
  slopes = List.filled_by(max(rows.size - span, 0), at => {
    (early, late) = (rows[at], rows[at + span])
    (@level(late) - @level(early)) / F64(late - early)
  })

  median(slopes) else 0.0
}

fn FittedRows.has_one_week(self, row: Int) -> Bool {
  @cells[row].count(cell => @fitted.calendar.is_fitted(cell.week)) == 1
}

// The steady rows are those that are in no run.
fn FittedRows.peers_of(self, row: Int, steady: [Int]) -> Peers {
  others = steady.filter(other => other != row)
  place = others.partition_point(other => other < row)
  rows = neighbors(others[..place] + [row] + others[place..], place).list()
  Yardstick { level, error } = @yardstick(rows)
  typical =
    rows.min_by(peer => (@level(peer) - level).abs()) else panic("a cohort is among its own peers")

  // In a short log, a cohort's one odd week could pass for the drift that it's measured against.
  slope = if @has_one_week(row) { @drift_per_row(others) } else { @drift_per_row(steady) }
  noise = Noise { ..same_users, baseline: error }
  Peers { level, noise, slope, curve: @cells[typical][0].curve, rows }
}

// The cohort that's being judged.
data Subject {
  all: read FittedRows,
  row: Int,
  peers: Peers,
  direction: Direction,  // The side of its peers' level that it's on.
  is_in_run: Bool,
  // It's named by its own ages, against the curve that its peers are on.
  on_peers_curve: List<Cell>,
}

fn FittedRows.subject(self, row: Int, steady: [Int]) -> Subject {
  peers = @peers_of(row, steady)
  Subject {
    all: self,
    row,
    direction: if @level(row) < peers.level { :low } else { :high },
    is_in_run: not steady.has(row),
    on_peers_curve: @fitted.moved_to(peers.curve, @cells[row]),
    peers,
  }
}

// These cells together, beside what they'd be at the peers' level.
fn Subject.total(self, cells: [Cell]) -> Comparison {
  evidence.total(compare(cells, @all.fitted, @peers.level), @peers.noise)
}

// Whether they're off that level on the cohort's side, even without the one that's furthest out.
fn Subject.departs_in(self, cells: [Cell], score: F64) -> Bool {
  evidence.departure(compare(cells, @all.fitted, @peers.level), @peers.noise, score) == @direction
}

// At either end of the log, and across a run, the peers' median lags behind a steady drift.
fn Subject.is_off_drift(self, row: Int) -> Bool {
  drifted = median(@peers.rows.map(peer => @all.level(peer) + @peers.slope * F64(row - peer)))
    else panic("a cohort is among its own peers")
  @direction.is_off(@all.level(row), drifted, least_change_from_drift)
}

// The cells that can get it named.
fn Subject.naming_cells(self) -> List<Cell> {
  @on_peers_curve.filter(cell => not @all.fitted.calendar.is_set_aside(cell.week))
}

// The ways in which a cohort can be unusual.
type Oddity =
  | named                    // The weeks that aren't set aside show it.
  | in_one_week(Comparison)  // It has just one week to go by, and is clearly off in it.
  | unnamed                  // It's in a run, or it takes all its weeks to show it.

fn Subject.oddity(self) -> Oddity? {
  if @peers.rows.size >= least_neighborhood and @is_off_drift(@row) {
    if @departs_in(
      @naming_cells(),
      if @is_in_run { least_score_in_run } else { least_flag_score },
    ) {
      return :named
    }

    if @all.has_one_week(@row) {
      week = @total(@on_peers_curve)
      if week.clear_direction() == @direction { return :in_one_week(week) }
    }

    if @departs_in(@all.cells[@row], least_flag_score) { return :unnamed }
  }

  if @is_in_run { :unnamed } else { none }
}

// The newest cohorts have too few weeks to be named, so being nearer to this one is enough.
fn Subject.shares_change(self, other: Int) -> Bool {
  is_nearer(@all.level(other), @all.level(@row), @peers.level)
    or (@total(@all.cells[other]).clear_direction() == @direction and @is_off_drift(other))
}

// Whether all the cohorts on one side share its change. It takes two to make a change, so if there
// are none, the next one on the other side has to. Each side is in order, nearest first.
fn Subject.reaches_end(self, side: [Int], other_side: [Int]) -> Bool {
  if not side.is_empty() { return side.all(row => @shares_change(row)) }
  other_side.first() is some(row) and @shares_change(row)
}

// This is for an unusual cohort. If the oldest cohorts differ from all the rest, it's the rest that
// changed, however many they are.
fn Subject.standing(self, rows: [Int]) -> Standing {
  earlier = rows.filter(row => row < @row).reversed()

  // A later cohort has no say if it neither shares the change nor can end it.
  later = rows.filter(row => row > @row and (@all.may_end_change(row) or @shares_change(row)))
  if @reaches_end(later, earlier) { return :lasting }
  if @reaches_end(earlier, later) { :original } else { :passing }
}

// How the other cohorts did in a cell's week, over what the fit expects. Their own effects take up
// part of any gap, so it's measured against the part that they leave.
fn FittedRows.unexplained_turnout(self, own: Cell) -> F64 {
  var gap = 0.0, weight = 0.0
  for row, cells in @cells {
    cell = cells.last_where(cell => cell.week == own.week) else continue
    expected = @fitted.expected(cell) * @fitted.calendar.turnout(cell.week)
    if row == own.row or expected <= 0.0 { continue }
    gap += cell.active - expected
    weight += expected * (1.0 - expected / @fitted.rows[row].support)
      * (1.0 - expected / @fitted.columns[cell.column()].support)
  }

  1.0 + (evidence.ratio(gap, weight) else 0.0)
}

// An outage may hit new users hardest, so a bad week is always a possible cause. So is one that
// isn't clearly off in the other cohorts, since a large cohort can show what small ones can't.
fn FittedRows.may_blame_week(self, cell: Cell, own: Comparison) -> Bool {
  if @fitted.calendar.status(cell.week) is :evened_out(turnout) and turnout < 1.0 { return true }
  moved = own.scaled(@unexplained_turnout(cell))
  Comparison { ..moved, observed: own.observed }.clear_direction() != own.clear_direction()
}

fn Subject.too_early(self, week: Comparison) -> TooEarly {
  TooEarly {
    to_neighbors: week.ratio() else panic("what's off was compared with something"),
    is_told: @all.cells[@row] is [only] and not @all.may_blame_week(only, week),
  }
}

// Judges one of these rows, of which the steady ones are in no run.
fn FittedRows.judge(self, row: Int, rows: [Int], steady: [Int]) -> CohortEffect {
  claim result.row == row

  subject = @subject(row, steady)
  oddity = subject.oddity()
  standing = if oddity is none { Standing.usual } else { subject.standing(rows) }
  CohortEffect {
    row,
    to_typical: evidence.ratio(@level(row), @typical_level(rows)),
    to_neighbors: subject.total(subject.naming_cells()).ratio(),
    neighbors: subject.peers.rows.filter(peer => peer != row),
    flag: if oddity is some(:named) { subject.direction } else { none },
    standing,
    too_early: if oddity is some(:in_one_week(week)) and standing is :passing {
      subject.too_early(week)
    } else {
      none
    },
  }
}
