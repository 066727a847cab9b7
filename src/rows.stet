// Finds the cohorts that did unusually well or badly. A week that's set aside can't get one
// flagged.
part judging, runs

import math { pi }
import ./evidence { Comparison, Direction, Noise, least_flag_change, least_flag_score, median }
import ./fit { Cell, Fit }
import ./triangle { Triangle }

const same_users = Noise { has_same_users: true }

// Whether a cohort is unusual, going by all its weeks. If so, it's at the level that the log began
// with, or part of a change that has passed or lasted.
pub type Standing = usual | original | passing | lasting

pub data CohortEffect {
  row: Int,
  to_typical: F64?,  // Its row effect over the median cohort's.
  to_neighbors: F64?,
  neighbors: List<Int>,  // The rows that it's compared with, besides its own.
  flag: Direction?,
  standing: Standing,
  too_early: TooEarly?,
}

// A cohort has just one week to go by, is clearly off in it, and shares that with no other cohort.
pub data TooEarly {
  to_neighbors: F64,
  is_told: Bool,  // It's the cohort's one finished week, and the week itself can't be to blame.
}

// The rows that may be judged: those that are large enough, and have some week to go by.
fn comparable(counts: Triangle, fitted: Fit, min_size: Int) -> List<Int> {
  claim every row in result {
    0 <= row < counts.cohorts.size and counts.cohorts[row].size >= min_size
  }

  var rows = List<Int>()
  for row, cohort in counts.cohorts {
    has_evidence = fitted.rows.get(row) is some(effect) and effect.exposure > 0.0
    if cohort.size >= min_size and has_evidence { rows.push(row) }
  }

  rows
}

// Compares a cohort's cells with what they'd be if its row effect were `level`.
fn compare(row: [Cell], fitted: Fit, level: F64) -> List<Comparison> {
  row.filter(cell => fitted.calendar.is_fitted(cell.week)).map(cell => {
    expected = fitted.expected_at(cell, level * fitted.columns[cell.column()].factor)
    Comparison {
      observed: cell.active,
      expected,
      variance: expected * (1.0 - expected / cell.users),
    }
  })
}

pub fn compare_whole(row: [Cell], fitted: Fit, level: F64) -> Comparison {
  evidence.total(compare(row, fitted, level), same_users)
}

// Each cohort's cells by its row, and the fit that they're judged by.
data FittedRows { cells: Map<Int, List<Cell>>, fitted: read Fit }

fn FittedRows.level(self, row: Int) -> F64 { @fitted.rows[row].factor }

fn FittedRows.typical_level(self, rows: [Int]) -> F64 {
  median(rows.map(row => @level(row))) else panic("there's a row to compare")
}

fn is_nearer(value: F64, this: F64, other: F64) -> Bool {
  (value - this).abs() < (value - other).abs()
}

// The median row effect of some cohorts, and the relative variance of that estimate.
data Yardstick { level: F64, error: F64 }

fn FittedRows.yardstick(self, peers: [Int]) -> Yardstick {
  level = @typical_level(peers)

  // The variance of a median is about π/2 times that of a mean.
  errors = peers.filter_map(peer => compare_whole(@cells[peer], @fitted, level).relative_variance())
  Yardstick { level, error: pi / 2.0 * (median(errors) else 0.0) / F64(peers.size) }
}

// An unusual week may hit cohorts unevenly, so one that has seen no other can't end a change.
fn FittedRows.may_end_change(self, row: Int) -> Bool {
  @cells[row].any(cell => not @fitted.calendar.is_set_aside(cell.week))
}

// A cohort below the minimum size gets no effect at all, so nothing can be said or drawn about it.
pub fn effects(counts: Triangle, cells: [Cell], fitted: Fit, min_size: Int) -> List<CohortEffect> {
  claim every effect in result {
    0 <= effect.row < counts.cohorts.size and counts.cohorts[effect.row].size >= min_size
  }

  rows = comparable(counts, fitted, min_size)
  all = FittedRows { cells: cells.group_by(cell => cell.row), fitted }
  steady = all.outside_runs(rows)
  rows.map(row => all.judge(row, rows, steady))
}
