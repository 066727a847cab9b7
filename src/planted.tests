// Helpers for tests that plant a pattern in a made-up log, and look for it.
import ./activity { Activity, Event, Kind }
import ./sample { Plan }
import ./triangle { Cohort, Triangle }
import ./weeks { Day, Week, week_of }

// The number that a plan gives this week, or the cohort that began in it.
pub fn number(week: Week) -> Int { week - week_of(sample.start) }

// A log of just these events. Day 4 is Monday 1970-01-05, the start of week 1.
pub fn activity_of(cutoff: Day, events: [(Str, Kind, Day)]) -> Activity {
  var log = Activity(cutoff)
  for (user, kind, day) in events { log.record(Event { user, kind, day }) }
  log
}

pub fn simulated(plan: Plan, seed: Int) -> Activity {
  var log = Activity(sample.start + plan.weeks * 7)
  plan.simulate(seed, event => log.record(event))
  log
}

pub fn counted(plan: Plan, seed: Int = 1) -> Triangle {
  first = week_of(sample.start)
  triangle.count(simulated(plan, seed).users.values(), first, current: first + plan.weeks - 1)
}

// A log with no chance in it. Every cohort has a finished week, and both are numbered as in a plan.
pub data Exact {
  users: Int,
  shares: List<F64>,             // Each cohort's share active at W1.
  decay: F64 = 0.0,              // A share falls as this power of the age.
  sizes: Map<Int, Int> = Map(),  // The cohorts that don't have `users` users.
  week_factors: Map<Int, F64> = Map(),
  age_factors: Map<Int, F64> = Map(),
  bends: Map<Int, Bend> = Map(),  // by cohort
}

// Ways for a cohort to start as usual at W1, and then part from the others.
pub type Bend = faster | slower | steady_loss | cliff | dip

pub fn Bend.factor(self, age: Int) -> F64 {
  match self {
    :faster => F64(age).pow(-0.4)
    :slower => F64(age).pow(0.25)
    :steady_loss => F64(0.85).powi(age - 1)
    :cliff => if age >= 3 { 0.5 } else { 1.0 }
    :dip => if age == 2 { 0.4 } else { 1.0 }
  }
}

// The same bend for `count` cohorts in a row.
pub fn bent(first: Int, count: Int, bend: Bend) -> Map<Int, Bend> {
  Map.of_pairs(List.filled_by(count, at => (first + at, bend)))
}

// A cohort's share active in an ordinary week.
pub fn Exact.share(self, row: Int, age: Int) -> F64 {
  usual = F64(age).pow(-@decay) * (@age_factors.get(age) else 1.0)
  @shares[row] * usual * (@bends.get(row)?.factor(age) else 1.0)
}

// Cohorts that all have these percentages active at W1, W2, …
pub fn on_curve(users: Int, percents: [F64]) -> Exact {
  age_factors = Map.of_pairs(List.filled_by(percents.size, at => (at + 1, percents[at])))
  Exact { users, shares: List.filled(percents.size, 0.01), age_factors }
}

// Large cohorts on a falling curve, each better than the one before by this much of the first.
pub fn drifting(cohorts: Int, gain: F64) -> Exact {
  shares = List.filled_by(cohorts, row => 0.5 * (1.0 + gain * F64(row)))
  Exact { users: 100_000, shares, decay: 0.3 }
}

// The same log, with these cohorts' shares multiplied.
pub fn with_factors(plain: Exact, factors: Map<Int, F64>) -> Exact {
  shares = List.filled_by(plain.shares.size, row => plain.shares[row] * (factors.get(row) else 1.0))
  Exact { ..plain, shares }
}

pub fn Exact.counted(self) -> Triangle {
  first = week_of(sample.start)
  var cohorts = List<Cohort>()
  for row in 0..@shares.size {
    size = @sizes.get(row) else @users
    finished = List.filled_by(@shares.size - row, at => {
      turnout = @week_factors.get(row + at + 1) else 1.0
      active = F64(size) * @share(row, at + 1) * turnout
      active.round().to_int(0, size) else panic("a share is at most 100%")
    })

    cohorts.push(Cohort { week: first + row, size, finished, so_far: 0 })
  }

  Triangle { current: first + @shares.size + 1, cohorts }
}

// A log that has these finished cells. It's exported on the Monday of the unfinished week.
pub fn log_of(counts: Triangle) -> Activity {
  var log = Activity(sample.start + number(counts.current) * 7)
  record_users(edit log, counts, label: none)
  log
}

// The same, with a table for each segment.
pub fn split_log_of_tables(segments: [(Str, Triangle)]) -> Activity {
  var log = Activity(sample.start + number(segments[0].1.current) * 7)
  for (label, counts) in segments { record_users(edit log, counts, label) }
  log
}

pub fn split_log_of(segments: [(Str, Exact)]) -> Activity {
  split_log_of_tables(segments.map(((label, exact)) => (label, exact.counted())))
}

fn record_users(edit log: Activity, counts: Triangle, label: Str?) {
  for row, cohort in counts.cohorts {
    monday = sample.start + number(cohort.week) * 7
    for member in 0..cohort.size {
      user = "{label else "u"}{row}-{member}"
      log.record(Event { user, kind: :signup, day: monday, label })
      for at, active in cohort.finished {
        if member < active {
          log.record(Event { user, kind: :visit, day: monday + (at + 1) * 7 })
        }
      }
    }
  }
}

// Cohorts in stretches, each given as a count, their users and their share active at every age.
pub fn staged(parts: [(Int, Int, F64)]) -> Exact {
  sizes = parts.flat_map(((count, users, _)) => List.filled(count, users))
  Exact {
    users: 0,
    shares: stretches(parts.map(((count, _, share)) => (count, share))),
    sizes: Map.of_pairs(List.filled_by(sizes.size, row => (row, sizes[row]))),
  }
}

// Spells out stretches of equal shares, each given as a count and a share.
pub fn stretches(parts: [(Int, F64)]) -> List<F64> {
  parts.flat_map(((count, share)) => List.filled(count, share))
}

// The same factor for `count` weeks or cohorts in a row.
pub fn in_a_row(first: Int, count: Int, factor: F64) -> Map<Int, F64> {
  Map.of_pairs(List.filled_by(count, at => (first + at, factor)))
}

// The same table with no sign-ups between the first few cohorts and the week of the launch.
pub fn paused(counts: Triangle, pilots: Int, launch: Int) -> Triangle {
  Triangle { ..counts, cohorts: counts.cohorts[..pilots] + counts.cohorts[launch..] }
}
