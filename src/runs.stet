// Finds runs of weak or strong cohorts, which would otherwise be most of their own neighborhood.
part of rows

// A run is also compared with this many cohorts on each side, which is enough to outnumber it.
pub const longest_run = 6

// A run as a whole has to be off by as much as a flag takes, and each of its cohorts by this.
const least_change_in_run = 0.1

// The cohorts at these places in a list of rows.
data Run { start: Int, end: Int, direction: Direction }

// Compares each of these cohorts with the median of their peers.
fn FittedRows.compare_groups(self, group: [Int], peers: [Int]) -> (List<Comparison>, Noise) {
  Yardstick { level, error } = @yardstick(peers)
  (group.map(row => compare_whole(@cells[row], @fitted, level)), Noise { baseline: error })
}

// The cohorts from `start` to `end` are a run if ordinary ones are next to them on both sides and
// outnumber them. An ordinary cohort is nearer to the level around the run than to the run's, or
// well clear of the run.
fn FittedRows.run_at(self, rows: [Int], start: Int, end: Int) -> Run? {
  members = rows[start..end]
  sides = [
    rows[..start].last_items(longest_run).reversed(),
    rows[end..].first_items(longest_run).list(),
  ]
  around = sides[0] + sides[1]
  (level, own) = (@typical_level(around), @typical_level(members))
  direction: Direction = if own < level { :low } else { :high }
  if not members.all(row => direction.is_off(@level(row), level, least_change_in_run)) {
    return none
  }

  ordinary = around.filter(row => {
    factor = @level(row)
    is_nearer(factor, level, own) or direction.is_off(own, factor, least_flag_change)
  })

  if ordinary.size <= members.size { return none }

  (cohorts, noise) = @compare_groups(members, ordinary)
  if evidence.departure(cohorts, noise) != direction { return none }

  // Cohorts after a lasting step differ from those on just one side. The lower group is measured
  // against the higher, since an excess over a side of one small cohort could never be clear.
  for side in sides {
    adjoining = side[..side.find_where(row => not ordinary.has(row)) else side.size]
    if not adjoining.any(row => @may_end_change(row)) { return none }
    (lower, higher) = if direction is :low { (members, adjoining) } else { (adjoining, members) }
    (gaps, doubt) = @compare_groups(lower, higher)
    if evidence.total(gaps, doubt).clear_direction() != :low { return none }
  }

  Run { start, end, direction }
}

// The rows that are in no run. The run that's furthest from the log's median is taken out first,
// since the ordinary cohorts between two runs look like one too.
fn FittedRows.outside_runs(self, all: [Int]) -> List<Int> {
  var rows = all.list()
  loop {
    var runs = List<Run>()
    for start in 1..rows.size {
      for end in start + 2..min(start + longest_run + 1, rows.size) {
        if @run_at(rows, start, end) is some(run) { runs.push(run) }
      }
    }

    if runs.is_empty() { return rows }
    typical = @typical_level(all)
    furthest = runs.max_by(run => {
      gap = rows[run.start..run.end].sum(row => @level(row) - typical)
      run.direction.sign() * gap / F64(run.end - run.start).sqrt()
    }) else panic("there's a run")

    rows.remove_range(furthest.start, furthest.end)
  }
}
