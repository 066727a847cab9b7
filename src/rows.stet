// Finds the cohorts that did unusually well or badly. Only ordinary weeks can get one flagged.
import math { pi }
import ./evidence { Comparison, Direction, Noise, median }
import ./fit { Cell, Fit }
import ./triangle { Triangle }

// A cohort is compared with the median of this many around it, itself included. A median follows a
// trend or a lasting step, so neither makes a cohort unusual.
const neighborhood = 9
const least_neighborhood = 3

const same_users = Noise { has_same_users: true }

pub data CohortEffect {
  row: Int,
  to_typical: F64?,  // Its row effect over the median cohort's.
  to_neighbors: F64?,
  flag: Direction?,
  is_passing: Bool,  // It's unusual, going by all its weeks, so the headline leaves it out.
}

// The rows that may be judged: those that are large enough, and have some week to go by.
fn comparable(counts: Triangle, fitted: Fit, min_size: Int) -> List<Int> {
  claim every row in result {
    0 <= row < counts.cohorts.size and counts.cohorts[row].size >= min_size
  }

  var rows = List<Int>()
  for row, cohort in counts.cohorts {
    has_evidence = fitted.rows.get(row) is some(effect) and effect.exposure > 0.0
    if cohort.size >= min_size and has_evidence { rows.push(row) }
  }

  rows
}

// Compares a cohort's cells with what they'd be if its row effect were `level`.
fn compare(row: [Cell], fitted: Fit, level: F64) -> List<Comparison> {
  row.filter(cell => fitted.is_fitted(cell)).map(cell => {
    expected = fitted.expected_at(cell, level * fitted.columns[cell.column].factor)
    Comparison {
      observed: cell.active,
      expected,
      variance: expected * (1.0 - expected / cell.users),
    }
  })
}

pub fn compare_whole(row: [Cell], fitted: Fit, level: F64) -> Comparison {
  evidence.total(compare(row, fitted, level), same_users)
}

fn typical_level(rows: [Int], fitted: Fit) -> F64 {
  median(rows.map(row => fitted.rows[row].factor)) else panic("there's a row to compare")
}

fn neighbors(rows: [Int], at: Int) -> [Int] {
  start = max(min(at - neighborhood / 2, rows.size - neighborhood), 0)
  rows[start..].first_items(neighborhood)
}

fn judge(rows: [Int], at: Int, by_row: Map<Int, List<Cell>>, fitted: Fit) -> CohortEffect {
  claim result.row == rows[at]

  row = rows[at]
  peers = neighbors(rows, at)
  level = typical_level(peers, fitted)

  // The variance of a median is about π/2 times that of a mean.
  errors = peers.filter_map(peer => compare_whole(by_row[peer], fitted, level).relative_variance())
  noise = Noise { ..same_users, baseline: pi / 2.0 * (median(errors) else 0.0) / F64(peers.size) }
  cells = compare(by_row[row].filter(cell => fitted.is_ordinary(cell)), fitted, level)
  has_peers = peers.size >= least_neighborhood
  flag = if has_peers { evidence.departure(cells, noise) } else { none }
  lean = flag else evidence.departure(compare(by_row[row], fitted, level), noise)
  CohortEffect {
    row,
    to_typical: evidence.ratio(fitted.rows[row].factor, typical_level(rows, fitted)),
    to_neighbors: evidence.total(cells, noise).ratio(),
    flag,
    is_passing: has_peers and lean is not none,
  }
}

// A cohort below the minimum size gets no effect at all, so nothing can be said or drawn about it.
pub fn effects(counts: Triangle, cells: [Cell], fitted: Fit, min_size: Int) -> List<CohortEffect> {
  claim every effect in result {
    0 <= effect.row < counts.cohorts.size and counts.cohorts[effect.row].size >= min_size
  }

  rows = comparable(counts, fitted, min_size)
  by_row = cells.group_by(cell => cell.row)
  List.filled_by(rows.size, at => judge(rows, at, by_row, fitted))
}
