// Makes up logs in which the patterns are known, to try the tool on and to test what it finds.
import random
import ./activity { Event }
import ./weeks { Day }

// Monday 2025-01-06.
pub const start: Day = 20_094

// Cohorts and weeks are numbered from 0, and each factor multiplies the usual rate.
pub data Plan {
  weeks: Int,                           // The last of them is cut short on its Wednesday.
  users: Int,                           // The size of a typical cohort.
  gain: F64 = 0.0,                      // How much better the last cohort is than the first.
  size_factors: Map<Int, F64> = Map(),  // by cohort
  cohort_factors: Map<Int, F64> = Map(),
  week_factors: Map<Int, F64> = Map(),
  age_factors: Map<Int, F64> = Map(),
}

// A product that's slowly improving. A campaign brought a large, poor cohort, there was an outage,
// and a free trial ends after five weeks. One tiny cohort did very well, which means little.
pub fn story(week_count: Int, users: Int) -> Plan {
  campaign = week_count * 3 / 10
  tiny = week_count / 2
  Plan {
    weeks: week_count,
    users,
    gain: 0.3,
    size_factors: Map.of_pairs([(campaign, 1.8), (tiny, 0.02)]),
    cohort_factors: Map.of_pairs([(campaign, 0.55), (tiny, 1.5)]),
    week_factors: Map.of_pairs([(week_count * 7 / 10, 0.4)]),
    age_factors: Map.of_pairs(List.filled_by(week_count, at => (at + 6, 0.72))),
  }
}

fn factor(factors: Map<Int, F64>, key: Int) -> F64 { factors.get(key) else 1.0 }

fn Plan.random_day(self, week: Int, edit rng: random.Rng) -> Day {
  start + week * 7 + rng.below(if week == @weeks - 1 { 3 } else { 7 })
}

// The chance that a user hasn't left for good by this age.
fn Plan.survival(self, cohort: Int, age: Int) -> F64 {
  quality = (1.0 + @gain * F64(cohort) / F64(@weeks)) * factor(@cohort_factors, cohort)
  0.66 * F64(age).pow(-0.3) * quality * factor(@age_factors, age)
}

pub fn Plan.simulate<E>(self, seed: Int, emit: fn(Event) fails E) {
  var rng = random.new(seed)
  for cohort in 0..@weeks {
    size = F64(@users) * factor(@size_factors, cohort) * (0.85 + 0.3 * rng.float())
    for number in 0..(size.ceil().to_int() else panic("a cohort's size is finite")) {
      user = "u{cohort}-{number}"
      emit(Event { user, kind: :signup, day: @random_day(cohort, edit rng) })
      restlessness = rng.float()
      for week in cohort + 1..@weeks {
        if restlessness >= @survival(cohort, age: week - cohort) { continue }
        turnout = if week == @weeks - 1 { 0.4 } else { 0.75 }
        if not rng.chance(turnout * factor(@week_factors, week)) { continue }
        for _ in 0..rng.between(1, 2) {
          emit(Event { user, kind: :visit, day: @random_day(week, edit rng) })
        }
      }
    }
  }
}

pub fn Plan.write_csv<E>(self, seed: Int, add: fn([u8]) fails E) {
  add("user,event,time\n")
  @simulate(seed, event => add("{event.user},{event.kind.name},{weeks.date_of(event.day)}\n"))
}
