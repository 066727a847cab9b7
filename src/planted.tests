// Helpers for tests that plant a pattern in a made-up log, and look for it.
import ./activity { Activity }
import ./sample { Plan }
import ./triangle { Triangle }
import ./weeks { Week, week_of }

// The number that a plan gives this week, or the cohort that began in it.
pub fn number(week: Week) -> Int { week - week_of(sample.start) }

pub fn simulated(plan: Plan, seed: Int) -> Activity {
  var log = Activity(sample.start + plan.weeks * 7)
  plan.simulate(seed, event => log.record(event))
  log
}

pub fn counted(plan: Plan, seed: Int = 1) -> Triangle {
  first = week_of(sample.start)
  triangle.count(simulated(plan, seed).users.values(), first, current: first + plan.weeks - 1)
}
